// The numbers and halos that lie over an order's bowl. They aren't paint, so that they stay clear
// however small the bowl is.
import ./orders/aiming { Sighting }
import ./orders/attempt { Attempt }
import ./paint/bowl { outer_radius }
import ./physics/plane { Vec }
import ./rules/slick { Drop }

// A share stands this far outside its circle, where it hides neither the cut nor the units.
const share_margin = 36.0

// A halo stands this far outside its circle.
const halo_margin = 12.0

pub view Figures(attempt: Attempt) {
  <ul class="halos" aria-label="Marked circles" aria-live="polite">
    for drop in attempt.soup.slick.drops key drop.id {
      if attempt.tapping.marks.any(mark => mark.is_on(drop)) { <Halo drop={drop}/> }
    }
  </ul>
  <ul class="units" aria-label="Units in each circle">
    for drop in attempt.soup.slick.drops key drop.id {
      <Figure units={drop.oil} at={drop.body.center}/>
    }
  </ul>
  <ul class="shares" aria-label="Shares that the knife would cut" aria-live="polite">
    for pointer, stroke in attempt.strokes key pointer {
      for sighting in stroke.sightings key sighting.drop.id {
        <Figure units={sighting.shares.0} at={beside(sighting, -1.0)}/>
        <Figure units={sighting.shares.1} at={beside(sighting, 1.0)}/>
      }
    }
  </ul>
}

// `side` is -1 for the line's left, and 1 for its right.
fn beside(sighting: Sighting, side: F64) -> Vec {
  body = sighting.drop.body
  body.center + sighting.line.along.perpendicular() * (side * (body.reach + share_margin))
}

fn in_percent(at: Vec) -> Vec { at * (50.0 / outer_radius) + 50.0 }

view Halo(drop: Drop) {
  live percent = in_percent(drop.body.center)
  live width = (drop.body.reach + halo_margin) * (100.0 / outer_radius)

  <li style.left="{@percent.x}%" style.top="{@percent.y}%" style.width="{@width}%">
    <span role="img" aria-label="The {drop.oil} is marked"></span>
  </li>
}

view Figure(units: Int, at: Vec) {
  live percent = in_percent(at)

  <li style.left="{@percent.x}%" style.top="{@percent.y}%">"{units}"</li>
}
