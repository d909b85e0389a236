// The pepper that hangs in the broth, drawn as streaks to show the currents.
import browser
import ../physics/broth { Broth }
import ../physics/plane { Vec }
import ../soup/soup { Soup }
import ./brush { Pen, stroke }

const streak_seconds = 0.06

pub fn paint_specks(pen: Pen, soup: Soup) {
  dark = soup.specks.size / 3
  trace_streaks(pen, soup.specks[..dark], soup.broth)
  stroke(pen, "rgb(30 10 0 / 0.4)", 2.4)
  trace_streaks(pen, soup.specks[dark..], soup.broth)
  stroke(pen, "rgb(255 205 130 / 0.25)", 1.8)
}

fn trace_streaks(pen: Pen, specks: [Vec], broth: Broth) {
  pen.begin_path()
  for speck in specks {
    // A line of no length wouldn't be drawn.
    tail = speck - broth.velocity(speck) * streak_seconds + 0.2
    pen.move_to(speck.x, speck.y)
    pen.line_to(tail.x, tail.y)
  }
}
