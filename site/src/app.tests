import test_tabs { css, wait }
import ./clues { Clue }
import ./crossing { Crossing, Passage }
import ./helpers { sail, has_color, has_streak, open_game, streak, wait_for_paint }
import ./scene { Scene }
import ./vector { Vector }
import ./words { caption_of }

with test_tabs

test "the first crossing describes all six clues" {
  tab = open_game()
  expect tab.texts(css("h2")) == ["Breakfast Bay"]
  expect tab.texts(css(".recipe")) == ["Track + Flag = Wind"]
  expect tab.name_of(css("canvas"))
    == "The bay from above. "
      + "Smoke: 10 knots toward north-north-east. Flag: 11 knots toward north-west. "
      + "Ripples: 11 knots toward north-north-west. Track: 11 knots toward east. "
      + "Foam: 7 knots toward east-south-east. Spray: 6 knots toward south-west."
}

test "each clue is painted where the first crossing's velocities put it" {
  tab = open_game()
  expect has_streak(tab, streak(-44.0, 232.0, 8.0, 107.0), "#dcd6ea")
  expect has_streak(tab, streak(-48.0, 6.0, -153.0, -101.0), "#ff7a66")
  expect has_streak(tab, streak(86.0, -148.0, 44.0, -300.0), "#8fd8ff")
  expect has_streak(tab, streak(-48.0, 6.0, -205.0, 24.0), "#ffb866")
  expect has_streak(tab, streak(-229.0, -194.0, -135.0, -167.0), "#9df5c4")
  expect has_streak(tab, streak(-48.0, 6.0, -111.0, 50.0), "#ffb3e1")
}

test "the tub sails east, unless the player prefers stillness" {
  is_still = each(true, false)
  tab = open_game(is_still: is_still)
  wait(3800ms)

  // In four seconds the start of the track moves four sevenths of its length.
  expect has_color(tab, Vector { x: -205.0, y: 24.0 }, "#ffb866") == is_still
  expect is_still or has_streak(tab, streak(42.0, -5.0, -63.0, -111.0), "#ff7a66")
}

test "a clue's button darkens the other clues, until it's pressed again" {
  tab = open_game()
  (flag, foam) = (streak(-48.0, 6.0, -153.0, -101.0), streak(-229.0, -194.0, -135.0, -167.0))
  tab.click(css(".clues b", text: "Foam"))
  wait_for_paint()
  expect has_streak(tab, foam, "#9df5c4") and not has_streak(tab, flag, "#ff7a66")
  tab.click(css(".clues b", text: "Foam"))
  wait_for_paint()
  expect has_streak(tab, foam, "#9df5c4") and has_streak(tab, flag, "#ff7a66")
}

test "a clue that's been removed is struck out, and is neither painted nor described" {
  set_time_limit(120s)
  tab = open_game()
  losses: List<List<Text>> = [
    [],
    ["Smoke"],
    ["Smoke", "Ripples"],
    ["Smoke", "Flag"],
    ["Smoke", "Flag", "Track"],
    ["Smoke", "Flag", "Foam"],
    ["Smoke", "Ripples", "Track"],
  ]
  for i, lost in losses {
    wait_for_paint()
    expect tab.texts(css(".progress")) == ["Crossing {i + 1} of 7"]
    expect tab.texts(css(".clues :disabled b")) == lost
    scene = Scene { conditions: Crossing(42, Passage.all[i]).conditions, seconds: 0.0 }
    for clue in Clue.all {
      caption = caption_of(clue)
      expect has_streak(tab, scene.streak(clue), caption.color) == not lost.has(caption.name)
      expect tab.name_of(css("canvas")).contains(caption.name) == not lost.has(caption.name)
    }

    sail(tab, [0.0])
  }
}

test "on a phone, the bay stays in sight while the list of clues is scrolled to" {
  tab = open_game()
  tab.resize(360, 700)
  tab.scroll_by(css(".story"), 0.0, 900.0)
  wait(1s)
  bay = tab.bounding_box(css("canvas"))
  last_clue = tab.bounding_box(css(".clues li:last-child"))
  expect bay.y == 0.0 and bay.height == 360.0
  expect bay.height < last_clue.y < tab.bounding_box(css(".helm")).y - last_clue.height
}
