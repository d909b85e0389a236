import ./plane { vec }

const box = [vec(0.0, 0.0), vec(4.0, 0.0), vec(4.0, 2.0), vec(0.0, 2.0)].map(at => Node { at })

expect area(box) == 8.0 and perimeter(box) == 12.0
expect mean(box).at == vec(2.0, 1.0)
expect arc(box, 3, 1) == [box[3], box[0], box[1]]
expect contains(box, vec(3.0, 1.0)) and not contains(box, vec(-1.0, 1.0))
expect distance(outward(circle(origin, 5.0, 12), 0), vec(1.0, 0.0)) < 1e-9

expect nearest(box, vec(1.0, -3.0))
  == Nearest { edge: 0, fraction: 0.25, normal: vec(0.0, -1.0), gap: 3.0 }

expect nearest(box, vec(1.5, 0.5)).gap == -0.5
