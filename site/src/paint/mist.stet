// The look of fog. It swells and thins where it lies, since mist that drifted would be a clue.
import browser
import ../scene { reach }
import ./pen { Pen, scatter }
import ./sea { anywhere }

fn mist(opacity: F64) -> Text { "rgb(222 232 238 / {opacity})" }

// Thin patches lie on the water.
pub fn paint_mist(pen: Pen, seconds: F64) {
  for i in 0..22 {
    at = anywhere(pen, i, 90)
    radius = 80.0 + 90.0 * scatter(i, 92) + 12.0 * (seconds * 0.4 + F64(i)).sin()
    patch = pen.context.create_radial_gradient(at.x, at.y, 0, at.x, at.y, radius)
    patch.add_color_stop(0, mist(0.16))
    patch.add_color_stop(1, mist(0.0))
    pen.context.fill_style = patch
    pen.context.fill_rect(at.x - radius, at.y - radius, radius * 2.0, radius * 2.0)
  }
}

// A thick bank veils the shores, beyond the water that the puzzle uses.
pub fn paint_fog_bank(pen: Pen) {
  bank = pen.context.create_radial_gradient(0, 0, reach - 50.0, 0, 0, pen.corner.length())
  bank.add_color_stop(0, mist(0.0))
  bank.add_color_stop(0.25, mist(0.12))
  bank.add_color_stop(1, mist(0.8))
  pen.context.fill_style = bank
  pen.context.fill_rect(-pen.corner.x, -pen.corner.y, pen.corner.x * 2.0, pen.corner.y * 2.0)
}
