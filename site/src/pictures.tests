// Helpers that read the canvas's pixels, as a player would see them.
import test_tabs { BoundingBox, BrowserTab, TestColor, css, wait }
import ./clues { Clue }
import ./helpers { distance_to, open_game }
import ./vector { Streak, Vector }
import ./words { caption_of, guess_color, wind_color }

// How far a pixel may be from a color and still count as it, adding up its red, green and blue.
pub table Likeness | tolerance: Int {
  // The inside of a solid shape, which nothing shows through.
  exact            | 8
  // An arrow or a letter, whose edges blend with what's behind. No two arrows' colors are this
  // near.
  close            | 60
  // A clue's own marks, which are thin or let the water show through.
  washed           | 90
  // An explanation's leader, which is one pixel wide, and lets 40% of the darkened bay through.
  faint            | 260
}

fn parse_color(hex: Str) -> TestColor {
  [r, g, b] = [1, 3, 5].map(i => hex[i..i + 2].parse_digits(16) else panic("not a color"))
    else panic("not a color")
  TestColor { r, g, b }
}

pub fn distance_between(seen: TestColor, hex: Str) -> Int {
  wanted = parse_color(hex)
  (seen.r - wanted.r).abs() + (seen.g - wanted.g).abs() + (seen.b - wanted.b).abs()
}

pub fn is_like(seen: TestColor, hex: Str, likeness: Likeness) -> Bool {
  distance_between(seen, hex) < likeness.tolerance
}

// The flag is striped, and each of the others has one color.
pub fn colors_of(clue: Clue) -> List<Text> {
  color = "{caption_of(clue).color}"
  if clue == :flag { [color, "#fff1e6"] } else { [color] }
}

test "no arrow's color is close to another's, so a pixel of one isn't taken for the other" {
  colors = Clue.all.map(clue => caption_of(clue).color) + [guess_color, wind_color]
  for color in colors {
    expect colors.count(other => is_like(parse_color(other), color, :close)) == 1
  }
}

// The canvas in a tab. A place is in the picture's units, from its middle, and `scale` is how many
// of the window's pixels make one.
pub data Picture { tab: BrowserTab, middle: Vector, scale: F64 }

pub fn picture_in(tab: BrowserTab) -> Picture {
  box = tab.bounding_box(css("canvas"))
  Picture {
    tab,
    middle: Vector { x: box.width, y: box.height } / 2.0,
    scale: min(box.width, box.height) / 720.0,
  }
}

// A sharp picture of the bay, once it has run for these seconds and a tenth. With no seconds, it's
// the still picture.
pub fn watch(address: Str, window: (Int, Int), seconds: Int = 0, saved: Str? = none) -> Picture {
  tab = open_game(
    address,
    window: window,
    is_still: seconds == 0,
    pixel_ratio: 2.0,
    frame_rate: 4,
    saved: saved,
  )
  wait(1s * max(seconds, 1) - 100ms)
  picture_in(tab)
}

// The place that's this many of the window's pixels from the canvas's top left corner.
pub fn Picture.place_of(self, x: F64, y: F64) -> Vector { (Vector { x, y } - @middle) / @scale }

pub fn Picture.color_at(self, place: Vector) -> TestColor {
  spot = @middle + place * @scale
  @tab.color_at(css("canvas"), spot.x, spot.y)
}

pub fn Picture.has_color(self, place: Vector, hex: Str, likeness: Likeness = :close) -> Bool {
  is_like(@color_at(place), hex, likeness)
}

// Whether the color shows anywhere near the outer half of a streak.
pub fn Picture.has_streak(self, streak: Streak, hex: Str) -> Bool {
  List
    .filled_by(30, i => streak.at(0.45 + F64(i) / 67.0, aside: F64(i % 3 - 1) * 2.0))
    .any(place => @has_color(place, hex))
}

// A name is in its arrow's color. The bay's and an explanation's are lettered in it, on a dark
// lozenge. A chain's are dark, on a lozenge that's filled with it. The steps are the pixels between
// the spots that are tried, across and down, in a quick look and then a close one.
pub table NameStyle | quick_step: (Int, Int) | close_step: (Int, Int) {
  lettered          | (5, 5)                 | (1, 2)
  filled            | (7, 3)                 | (3, 2)
}

// The box round each arrow's name, in the window's pixels, or none if it has no name.
pub fn Picture.find_names(self, arrows: [(Streak, Text)], style: NameStyle) -> List<BoundingBox?> {
  side = 720.0 * @scale
  square = BoundingBox {
    x: @middle.x - side / 2.0,
    y: @middle.y - side / 2.0,
    width: side,
    height: side,
  }

  // The quick look may miss a name's ends, or its top or bottom.
  parts = @scan(square, style.quick_step, arrows, style)
  List.filled_by(arrows.size, i => {
    @scan(grown(try parts[i], 30.0, 6.0), style.close_step, [arrows[i]], style)[0]
  })
}

// A name is looked for this many units clear of any arrow, and within this many pixels of one.
const arrow_clearance = 17.0
const farthest_name = 150.0

fn Picture.scan(
  self,
  area: BoundingBox,
  step: (Int, Int),
  arrows: [(Streak, Text)],
  style: NameStyle,
) -> List<BoundingBox?> {
  half = @half_patch(style)
  var spots = arrows.map(_ => List<Vector>())
  for y in 0..area.height.to_int_clamped() by step.1 {
    for x in 0..area.width.to_int_clamped() by step.0 {
      spot = Vector { x: area.x + F64(x), y: area.y + F64(y) }
      if not @has_room_for(spot, half) { continue }
      place = @place_of(spot.x, spot.y)
      nearest = arrows.map(arrow => distance_to(arrow.0, place)).min() else panic("no arrows")
      if not (arrow_clearance < nearest < farthest_name / @scale) { continue }
      if @name_at(place, arrows, style) is some(i) { spots[i].push(spot) }
    }
  }

  spots.map(found => grown(try box_round(found), half.x, half.y))
}

fn Picture.has_room_for(self, spot: Vector, half: Vector) -> Bool {
  (spot.x - @middle.x).abs() + half.x < @middle.x
    and (spot.y - @middle.y).abs() + half.y < @middle.y
}

// Which arrow's name is at this place, if any is, going by the patch round it.
fn Picture.name_at(self, place: Vector, arrows: [(Streak, Text)], style: NameStyle) -> Int? {
  half = @half_patch(style) / @scale
  rim = [-1.0, 1.0].flat_map(
    y => [-1.0, 0.0, 1.0].map(x => place + Vector { x: x * half.x, y: y * half.y })
  )
  match style {
    :lettered => {
      seen = @color_at(place)
      i = try arrows.find_where(arrow => is_like(seen, arrow.1, :close))
      if rim.any(other => @is_darker_than_the_sea(other)) { i } else { none }
    }
    :filled => {
      seen = @color_at(rim[0])
      i = try arrows.find_where(arrow => is_like(seen, arrow.1, :exact))
      if rim.all(other => @has_color(other, arrows[i].1, likeness: :exact)) { i } else { none }
    }
  }
}

// Half of that patch, in pixels. One is a little wider than a letter's stroke. The other is broader
// than any arrow or clue, and spans a lozenge's letters, which are 13 units or at least 11 pixels.
fn Picture.half_patch(self, style: NameStyle) -> Vector {
  match style {
    :lettered => Vector { x: 2.0, y: 2.0 }
    :filled => Vector { x: 9.0, y: 0.65 * max(13.0 * @scale, 11.0) }
  }
}

// By day, a name's lozenge adds up to about 135, and the darkest sea to over 170.
fn Picture.is_darker_than_the_sea(self, place: Vector) -> Bool {
  distance_between(@color_at(place), "#000000") < 160
}

fn box_round(spots: [Vector]) -> BoundingBox? {
  (xs, ys) = (spots.map(spot => spot.x), spots.map(spot => spot.y))
  (x, y) = (try xs.min(), try ys.min())
  BoundingBox { x, y, width: try xs.max() - x, height: try ys.max() - y }
}

pub fn grown(box: BoundingBox, x: F64, y: F64) -> BoundingBox {
  BoundingBox {
    x: box.x - x,
    y: box.y - y,
    width: box.width + 2.0 * x,
    height: box.height + 2.0 * y,
  }
}

// The place at the middle of a box that `find_names` gave.
pub fn Picture.middle_of(self, box: BoundingBox) -> Vector {
  @place_of(box.x + box.width / 2.0, box.y + box.height / 2.0)
}
