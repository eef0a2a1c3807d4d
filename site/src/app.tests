import test_tabs { css, wait }
import ./clues { Clue }
import ./crossing { Crossing, Passage }
import ./helpers { open_game, sail, streak, wait_for_paint }
import ./pictures { Picture, picture_in }
import ./scene { Scene }
import ./vector { Streak, Vector, angle_of }
import ./words { caption_of }

with test_tabs

test "the first crossing describes all six clues" {
  tab = open_game()
  expect tab.texts(css("h2")) == ["Breakfast Bay"]
  expect tab.texts(css(".recipe")) == ["Track + Flag = Wind"]
  expect tab.name_of(css("canvas"))
    == "The bay from above. "
      + "Smoke: 8.0 knots toward north-north-east (22°). "
      + "Flag: 11.0 knots toward north-north-west (331°). "
      + "Ripples: 12.8 knots toward north-west (313°). "
      + "Track: 8.6 knots toward east-south-east (105°). "
      + "Foam: 12.5 knots toward east (96°). "
      + "Spray: 4.2 knots toward east-north-east (78°)."
}

// Where the first crossing's velocities put each clue, worked out by hand.
const first_streaks = [
  (streak(-125.0, 200.0, -83.0, 96.0), "#dcd6ea"),
  (streak(-47.0, -12.0, -121.0, -147.0), "#ff7a66"),
  (streak(228.0, -114.0, 97.0, -236.0), "#8fd8ff"),
  (streak(-47.0, -12.0, -163.0, -43.0), "#ffb866"),
  (streak(-190.0, -243.0, -17.0, -225.0), "#9df5c4"),
  (streak(-47.0, -12.0, 11.0, -25.0), "#ffb3e1"),
]

test "each clue is painted in its own direction, and to its own length" {
  set_time_limit(120s)
  tab = open_game()
  picture = picture_in(tab)
  for (clue, color) in first_streaks {
    way = clue.span().unit()
    expect picture.has_streak(clue, color)
    expect picture.has_streak(Streak.from(clue.head - way * 40.0, way * 40.0), color)
    expect not picture.has_streak(Streak.from(clue.head, way * 18.0), color)
  }
}

// The biggest change in red from one pixel to the next, along the outer half of a streak.
fn roughness(picture: Picture, along: Streak) -> Int {
  reds = List.filled_by(30, i => picture.color_at(along.at(0.6 + F64(i) / 120.0)).r)
  List.filled_by(28, i => (reds[i + 2] - reds[i]).abs()).max() else 0
}

test "the fainter gusts go when the ripples do" {
  tab = open_game()
  picture = picture_in(tab)
  expect roughness(picture, streak(229.0, 342.0, 98.0, 220.0)) > 18
  sail(tab, [0.0, 0.0])
  wait_for_paint()
  expect roughness(picture, streak(196.0, 359.0, 95.0, 223.0)) <= 18
}

test "the tub sails east, unless the player prefers stillness" {
  is_still = each(true, false)
  tab = open_game(is_still: is_still)
  picture = picture_in(tab)
  wait(3800ms)

  // In four seconds the start of the track moves four sevenths of its length.
  expect picture.has_color(Vector { x: -163.0, y: -43.0 }, "#ffb866") == is_still
  expect is_still or picture.has_streak(streak(20.0, 5.0, -55.0, -129.0), "#ff7a66")
}

test "a clue's button darkens the other clues, until it's pressed again" {
  tab = open_game()
  picture = picture_in(tab)
  (flag, foam) = (streak(-47.0, -12.0, -121.0, -147.0), streak(-190.0, -243.0, -17.0, -225.0))
  tab.click(css(".clues b", text: "Foam"))
  wait_for_paint()
  expect picture.has_streak(foam, "#9df5c4") and not picture.has_streak(flag, "#ff7a66")
  tab.click(css(".clues b", text: "Foam"))
  wait_for_paint()
  expect picture.has_streak(foam, "#9df5c4") and picture.has_streak(flag, "#ff7a66")
}

test "a clue that's been removed is struck out, and is neither painted nor described" {
  set_time_limit(120s)
  tab = open_game()
  picture = picture_in(tab)
  losses: List<List<Text>> = [
    [],
    ["Smoke"],
    ["Smoke", "Ripples"],
    ["Smoke", "Flag"],
    ["Smoke", "Flag", "Track"],
    ["Smoke", "Flag", "Foam"],
    ["Smoke", "Ripples", "Track"],
  ]
  for i, lost in losses {
    wait_for_paint()
    expect tab.texts(css(".progress")) == ["Crossing {i + 1} of 7"]
    expect tab.texts(css(".clues :disabled b")) == lost
    scene = Scene(Crossing(42, Passage.all[i]), 0.0)
    for clue in Clue.all {
      caption = caption_of(clue)
      expect picture.has_streak(scene.streak(clue), caption.color) == not lost.has(caption.name)
      expect tab.name_of(css("canvas")).contains(caption.name) == not lost.has(caption.name)
    }

    sail(tab, [0.0])
  }
}

test "only The Deeps hides its sum, and only until it's asked for" {
  set_time_limit(120s)
  tab = open_game()
  for passage in Passage.all {
    expect tab.is_visible("Show the sum") == (passage == :deeps)
    expect tab.has_text(css(".panel"), "= Wind") == (passage != :deeps)
    if passage == :deeps {
      tab.click("Show the sum")
      expect tab.texts(css(".recipe")) == ["Foam + Ripples = Wind"]
    }

    sail(tab, [0.0])
  }
}

test "on the sixth crossing, the kite is painted well away from the wind" {
  set_time_limit(120s)
  tab = open_game()
  picture = picture_in(tab)
  sail(tab, List.filled(5, 0.0))
  wait_for_paint()

  // The bow is at (-65, 101). The wind blows toward 292°, and the kite flies toward 238°.
  bow = Vector { x: -65.0, y: 101.0 }
  for (bearing, is_there) in [(238.0, true), (292.0, false)] {
    kite = Streak.from(bow, Vector.polar(angle_of(bearing), 110.0))
    expect picture.has_streak(kite, "#7d5bc7") == is_there
  }
}

test "nothing that's pressed at random breaks the page" {
  set_time_limit(120s)
  open_game().run_random_steps(60)
}

test "nothing that's pressed at random breaks the pond" {
  set_time_limit(120s)
  open_game("/?practice=12").run_random_steps(60)
}

test "nothing that's pressed at random breaks a foggy round" {
  set_time_limit(120s)
  tab = open_game("/?practice=999999&fog=1")
  wait(9s)
  tab.run_random_steps(40)
}
