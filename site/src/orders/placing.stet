// Setting out round circles on still broth.
import math { pi, tau }
import ../physics/body { Body }
import ../physics/measure { radius_of }
import ../physics/plane { Vec, heading, origin }
import ../rules/slick { Oil }
import ../soup/soup { Soup }

// Even seven circles of 120 units are well apart on a ring of this radius.
const ring_radius = 210.0

pub data Place { oil: Oil, at: Vec }

// Clockwise from the left, or in the middle if there's only one.
pub fn in_a_ring(circles: [Int]) -> List<Place> {
  List.filled_by(circles.size, i => Place {
    oil: Oil(circles[i]),
    at: if circles.size == 1 {
      origin
    } else {
      heading(pi + tau * F64(i) / F64(circles.size)) * ring_radius
    },
  })
}

pub fn still_bowl(places: [Place]) -> Soup {
  var soup = Soup.clear(0)
  for place in places {
    if not soup.slick.pour(place.oil, Body.round(place.at, radius_of(place.oil))) {
      panic("an order fits in the bowl")
    }
  }

  soup
}
