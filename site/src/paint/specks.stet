// The pepper that hangs in the broth, drawn as streaks to show the currents.
import browser
import ../soup { Soup }
import ./brush { Pen, stroke }

const streak_seconds = 0.06

pub fn paint_specks(pen: Pen, soup: Soup) {
  for i, speck in soup.specks {
    tail = speck - soup.broth.velocity(speck) * streak_seconds
    pen.begin_path()
    pen.move_to(speck.x, speck.y)
    pen.line_to(tail.x + 0.3, tail.y)
    color = if i % 3 == 0 { "rgb(30 10 0 / 0.4)" } else { "rgb(255 205 130 / 0.22)" }
    stroke(pen, color, 1.4 + F64(i % 4) * 0.4)
  }
}
