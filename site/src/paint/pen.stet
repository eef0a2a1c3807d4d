// The few shapes that the pictures are made of.
import browser
import math { tau }
import ../vector { Streak, Vector }

// `corner` is the canvas's bottom right corner, and `pixel` is the size of one of the screen's
// pixels, both in the picture's units.
pub data Pen { context: CanvasRenderingContext2D, corner: Vector, pixel: F64 }

pub const ink = "#08182a"

// A number from 0 to 1 that looks random, but is the same in every frame.
pub fn scatter(index: Int, salt: Int) -> F64 {
  ((F64(index) * 12.9898 + F64(salt) * 78.233).sin() * 43758.5453).floor_mod(1.0)
}

// Draws with the origin moved to `at`, and the x axis turned to `angle`.
pub fn Pen.placed(self, at: Vector, angle: F64, draw: fn()) {
  @context.save()
  @context.translate(at.x, at.y)
  @context.rotate(angle)
  draw()
  @context.restore()
}

pub fn Pen.faded(self, opacity: F64, draw: fn()) {
  if opacity <= 0.0 { return }
  before = @context.global_alpha
  @context.global_alpha = before * min(opacity, 1.0)
  draw()
  @context.global_alpha = before
}

pub fn Pen.fill(self, color: Str) {
  @context.fill_style = color
  @context.fill()
}

pub fn Pen.stroke(self, color: Str, width: F64) {
  @context.stroke_style = color
  @context.line_width = width
  @context.stroke()
}

pub fn Pen.wash(self, color: Str) {
  @context.begin_path()
  @context.rect(-@corner.x, -@corner.y, @corner.x * 2.0, @corner.y * 2.0)
  @fill(color)
}

pub fn Pen.disc(self, at: Vector, radius: F64, color: Str) {
  @context.begin_path()
  @context.arc(at.x, at.y, radius, 0, tau)
  @fill(color)
}

pub fn Pen.ring(self, at: Vector, radius: F64, color: Str, width: F64) {
  @context.begin_path()
  @context.arc(at.x, at.y, radius, 0, tau)
  @stroke(color, width)
}

pub fn Pen.oval(self, at: Vector, width: F64, height: F64, color: Str) {
  @context.begin_path()
  @context.ellipse(at.x, at.y, width / 2.0, height / 2.0, 0, 0, tau)
  @fill(color)
}

pub fn Pen.slab(self, at: Vector, width: F64, height: F64, rounding: F64, color: Str) {
  @context.begin_path()
  @context.round_rect(at.x - width / 2.0, at.y - height / 2.0, width, height, rounding)
  @fill(color)
}

fn Pen.trace(self, points: [Vector]) {
  @context.begin_path()
  for point in points { @context.line_to(point.x, point.y) }
}

pub fn Pen.line(self, points: [Vector], color: Str, width: F64) {
  @trace(points)
  @stroke(color, width)
}

pub fn Pen.polygon(self, points: [Vector], color: Str) {
  @trace(points)
  @fill(color)
}

// The tip of the arrowhead is exactly at the streak's head.
pub fn Pen.arrow(self, streak: Streak, color: Str, width: F64) {
  length = streak.span().length()
  if length < 1.0 { return }
  barb = min(width * 3.6, length)
  neck = 1.0 - barb / length
  outline = [
    streak.at(0.0, aside: width / 2.0),
    streak.at(neck, aside: width / 2.0),
    streak.at(neck, aside: barb / 2.0),
    streak.head,
    streak.at(neck, aside: -barb / 2.0),
    streak.at(neck, aside: -width / 2.0),
    streak.at(0.0, aside: -width / 2.0),
  ]
  @line(outline, "rgb(8 26 44 / 0.55)", 3.0)
  @fill(color)
}

// Text shrinks with the picture, but not so far that it can't be read on a phone.
pub fn Pen.text_size(self) -> F64 { max(13.0, 11.0 * @pixel) }

fn Pen.choose_font(self, size: F64) {
  @context.font = "600 {size}px system-ui, sans-serif"
  @context.text_align = :center
  @context.text_baseline = :middle
}

pub fn Pen.write(self, text: Str, at: Vector, size: F64, color: Str) {
  @choose_font(size)
  @context.fill_style = color
  @context.fill_text(text, at.x, at.y + size * 0.06)
}

// Half of the width and height of a name's lozenge.
pub fn Pen.half_tag(self, text: Str) -> Vector {
  size = @text_size()
  @choose_font(size)
  xy(@context.measure_text(text).width / 2.0 + size * 0.65, size * 0.82)
}

pub fn Pen.lozenge(self, text: Str, middle: Vector, half: Vector, color: Str, text_color: Str) {
  @slab(middle, half.x * 2.0, half.y * 2.0, half.y, color)
  @write(text, middle, @text_size(), text_color)
}

// A name on a dark lozenge. It stands clear of `at` in the direction `outward`, and stays on the
// canvas.
pub fn Pen.tag(self, text: Str, at: Vector, color: Str, outward: Vector = Vector {}) {
  half = @half_tag(text)
  wanted = at + xy(outward.x * (half.x + 14.0), outward.y * (half.y + 14.0))
  @lozenge(text, wanted.within(@corner - half), half, "rgb(8 26 44 / 0.78)", color)
}

pub fn xy(x: F64, y: F64) -> Vector { Vector { x, y } }
