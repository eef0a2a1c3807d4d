// The list of clues, and the sum.
import test_tabs { css, wait }
import ./clues { Clue }
import ./crossing { Crossing, Passage }
import ./helpers { open_game, sail, streak, switch_for, wait_for_paint }
import ./pictures { picture_in }
import ./scene { Scene }
import ./words { caption_of }

with test_tabs

test "a clue's button darkens the other clues, until it's pressed again" {
  tab = open_game()
  picture = picture_in(tab)
  (flag, foam) = (streak(-47.0, -12.0, -121.0, -147.0), streak(-190.0, -243.0, -17.0, -225.0))
  tab.click(css(".clues b", text: "Foam"))
  wait_for_paint()
  expect picture.has_streak(foam, "#9df5c4") and not picture.has_streak(flag, "#ff7a66")
  tab.click(css(".clues b", text: "Foam"))
  wait_for_paint()
  expect picture.has_streak(foam, "#9df5c4") and picture.has_streak(flag, "#ff7a66")
}

test "a clue that's been removed is struck out, and is neither painted nor described" {
  set_time_limit(120s)
  tab = open_game()
  picture = picture_in(tab)
  losses: List<List<Text>> = [
    [],
    ["Smoke"],
    ["Smoke", "Ripples"],
    ["Smoke", "Flag"],
    ["Smoke", "Flag", "Track"],
    ["Smoke", "Flag", "Foam"],
    ["Smoke", "Ripples", "Track"],
  ]
  for i, lost in losses {
    wait_for_paint()
    expect tab.texts(css(".progress")) == ["Crossing {i + 1} of 7"]
    expect tab.texts(css(".clues :disabled b")) == lost
    scene = Scene(Crossing(42, Passage.all[i]), 0.0)
    for clue in Clue.all {
      caption = caption_of(clue)
      expect picture.has_streak(scene.streak(clue), caption.color) == not lost.has(caption.name)
      expect tab.name_of(css("canvas")).contains(caption.name) == not lost.has(caption.name)
    }

    sail(tab, [0.0])
  }
}

test "only The Deeps hides its sum, and only until it's asked for" {
  set_time_limit(120s)
  tab = open_game()
  for passage in Passage.all {
    expect tab.is_visible("Show the sum") == (passage == :deeps)
    expect tab.has_text(css(".panel"), "= Wind") == (passage != :deeps)
    if passage == :deeps {
      tab.click("Show the sum")
      expect tab.texts(css(".recipe")) == ["Foam + Ripples = Wind"]
    }

    sail(tab, [0.0])
  }
}

test "the sum is hidden in each round until it's asked for" {
  tab = open_game("/?practice=12&clues=flag,track,foam")
  for is_by_switch in [true, false, true] {
    expect not tab.has_text(css(".panel"), "= Wind")
    wait(1s)
    tab.press_in("Show the sum", "enter")
    expect tab.texts(css(".recipe")) == ["Track + Flag = Wind"] and tab.is_focused(css(".recipe"))
    if is_by_switch { tab.click(switch_for("Foam")) } else { sail(tab, [0.0]) }
  }
}
