// The water and the light. Nothing here has a direction, so none of it can be mistaken for a clue.
import browser
import ../crossing { Passage }
import ../vector { Vector }
import ./pen { Pen, scatter, xy }

// `tint` is laid over the land and the sea, before the tub and the clues are drawn.
pub data Light { near: Text, far: Text, tint: Text }

// A voyage lasts from morning until night.
pub table light_on(passage: Passage) -> Light {
  :breakfast => Light { near: "#1b93a3", far: "#0f6486", tint: "rgb(255 205 150 / 0.06)" }
  :chimney   => Light { near: "#1790b0", far: "#0c5f92", tint: "transparent" }
  :oil       => Light { near: "#159a9a", far: "#0b6a7c", tint: "transparent" }
  :gull      => Light { near: "#2a86a8", far: "#17557f", tint: "rgb(255 190 110 / 0.06)" }
  :deeps     => Light { near: "#1c5c9c", far: "#122f68", tint: "rgb(40 50 120 / 0.14)" }
  :clear     => Light { near: "#6a5a9e", far: "#36346f", tint: "rgb(150 60 90 / 0.2)" }
  :night     => Light { near: "#1d4577", far: "#0d1f45", tint: "rgb(6 12 48 / 0.52)" }
}

// The water under the mist is dark, so that the pale clues still stand out.
pub const foggy_light = Light { near: "#4b6975", far: "#425b6a", tint: "transparent" }

pub fn paint_sea(pen: Pen, light: Light, seconds: F64) {
  depth = pen.context.create_radial_gradient(0, 0, 40, 0, 0, pen.corner.length())
  depth.add_color_stop(0, light.near)
  depth.add_color_stop(1, light.far)
  pen.context.fill_style = depth
  pen.context.fill_rect(-pen.corner.x, -pen.corner.y, pen.corner.x * 2.0, pen.corner.y * 2.0)

  for i in 0..70 {
    twinkle = (seconds * (0.5 + scatter(i, 3)) + F64(i)).sin()
    pen.faded(twinkle * 0.4, () => paint_glint(pen, anywhere(pen, i, 1), 2.0 + 3.0 * twinkle))
  }
}

// One of many places that are strewn over the whole canvas.
pub fn anywhere(pen: Pen, index: Int, salt: Int) -> Vector {
  xy(
    (scatter(index, salt) * 2.0 - 1.0) * pen.corner.x,
    (scatter(index, salt + 1) * 2.0 - 1.0) * pen.corner.y,
  )
}

fn paint_glint(pen: Pen, at: Vector, size: F64) {
  pen.oval(at, size * 2.0, 1.2, "white")
  pen.oval(at, 1.2, size * 2.0, "white")
}
