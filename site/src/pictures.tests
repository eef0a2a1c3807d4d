// Helpers that read the canvas's pixels, as a player would see them.
import test_tabs { BrowserTab, TestColor, css, wait }
import ./clues { Clue }
import ./helpers { open_game }
import ./vector { Streak, Vector }
import ./words { caption_of, guess_color, wind_color }

// How far a pixel may be from a color and still count as it, adding up its red, green and blue.
pub table Likeness | tolerance: Int {
  // The inside of a solid shape, which nothing shows through.
  exact            | 8
  // An arrow or a letter, whose edges blend with what's behind. No two arrows' colors are this
  // near.
  close            | 60
  // A clue's own marks, which are thin or let the water show through.
  washed           | 90
  // An explanation's leader, which is one pixel wide, and lets 40% of the darkened bay through.
  faint            | 260
}

fn parse_color(hex: Str) -> TestColor {
  [r, g, b] = [1, 3, 5].map(i => hex[i..i + 2].parse_digits(16) else panic("not a color"))
    else panic("not a color")
  TestColor { r, g, b }
}

pub fn distance_between(seen: TestColor, hex: Str) -> Int {
  wanted = parse_color(hex)
  (seen.r - wanted.r).abs() + (seen.g - wanted.g).abs() + (seen.b - wanted.b).abs()
}

pub fn is_like(seen: TestColor, hex: Str, likeness: Likeness) -> Bool {
  distance_between(seen, hex) < likeness.tolerance
}

test "no arrow's color is close to another's, so a pixel of one isn't taken for the other" {
  colors = Clue.all.map(clue => caption_of(clue).color) + [guess_color, wind_color]
  for color in colors {
    expect colors.count(other => is_like(parse_color(other), color, :close)) == 1
  }
}

// The canvas in a tab. A place is in the picture's units, from its middle, and `scale` is how many
// of the window's pixels make one.
pub data Picture { tab: BrowserTab, middle: Vector, scale: F64 }

pub fn picture_in(tab: BrowserTab) -> Picture {
  box = tab.bounding_box(css("canvas"))
  Picture {
    tab,
    middle: Vector { x: box.width, y: box.height } / 2.0,
    scale: min(box.width, box.height) / 720.0,
  }
}

// A sharp picture of the bay, once it has run for these seconds and a tenth. With no seconds, it's
// the still picture.
pub fn watch(address: Str, window: (Int, Int), seconds: Int = 0, saved: Str? = none) -> Picture {
  tab = open_game(
    address,
    window: window,
    is_still: seconds == 0,
    pixel_ratio: 2.0,
    frame_rate: 4,
    saved: saved,
  )
  wait(1s * max(seconds, 1) - 100ms)
  picture_in(tab)
}

// The place that's this many of the window's pixels from the canvas's top left corner.
pub fn Picture.place_of(self, x: F64, y: F64) -> Vector { (Vector { x, y } - @middle) / @scale }

pub fn Picture.color_at(self, place: Vector) -> TestColor {
  spot = @middle + place * @scale
  @tab.color_at(css("canvas"), spot.x, spot.y)
}

pub fn Picture.has_color(self, place: Vector, hex: Str, likeness: Likeness = :close) -> Bool {
  is_like(@color_at(place), hex, likeness)
}

// Whether the color shows anywhere near the outer half of a streak.
pub fn Picture.has_streak(self, streak: Streak, hex: Str) -> Bool {
  List
    .filled_by(30, i => streak.at(0.45 + F64(i) / 67.0, aside: F64(i % 3 - 1) * 2.0))
    .any(place => @has_color(place, hex))
}
