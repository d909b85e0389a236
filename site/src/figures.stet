// The numbers that lie over an order's bowl. They're text and not paint, so that they stay large
// enough to read however small the bowl is.
import ./orders/attempt { Attempt }
import ./paint/bowl { outer_radius }

pub view Figures(attempt: Attempt) {
  <ul class="units" aria-label="Units in each circle">
    for drop in attempt.soup.slick.drops key drop.id {
      <li style.left="{percent(drop.body.center.x)}%" style.top="{percent(drop.body.center.y)}%">
        "{drop.oil}"
      </li>
    }
  </ul>
}

fn percent(coordinate: F64) -> F64 { 50.0 + 50.0 * coordinate / outer_radius }
