import math { tau }
import test_tabs { BrowserTab, css, wait }
import ./compass { Point }
import ./helpers { history_with, open_game, sail, wait_for_paint }
import ./pictures { Picture, distance_between, picture_in }
import ./vector { Vector }

with test_tabs

expect [0, 5, 6, 11, 12, 16, 17, 20, 21].map(ducks => rank(ducks).first_bytes(3))
  == ["Dri", "Dri", "Loo", "Loo", "Abl", "Abl", "Mas", "Mas", "Adm"]

fn column(tab: BrowserTab, number: Int) -> List<Text> {
  tab.texts(css(".logbook tbody tr > :nth-child({number})"))
}

test "the logbook lists each crossing, and a new voyage starts from nothing" {
  set_time_limit(120s)
  tab = open_game()
  picture = picture_in(tab)
  sail(tab, [22.0, 112.0, 248.0, 22.0, 248.0, 0.0, 135.0])
  wait(1s)
  tab.press("enter")
  expect tab.texts(css("h2")) == ["Loofah’s Mate"]
  expect tab.texts(css(".story b")) == ["11 of 21 ducks"]
  expect column(tab, 1).first() == "Breakfast Bay" and column(tab, 1).last() == "The Long Way Home"
  expect column(tab, 2) == ["NNE", "ESE", "WSW", "NNE", "WSW", "N", "SE"]
  expect column(tab, 3) == ["NNE", "SE", "WSW", "NNW", "ENE", "WNW", "ESE"]
  expect column(tab, 4) == ["0", "1", "0", "2", "8", "3", "1"]
  expect List.filled_by(7, i => tab.count(css("tbody tr:nth-child({i + 1}) .duck:not(.missed)")))
    == [3, 2, 3, 1, 0, 0, 2]

  // Eleven ducks are spaced round the tub, with open water between them.
  wait_for_paint()
  for i in 0..22 {
    spot = Vector.polar(tau * F64(i) / 22.0 - 0.025, 235.0 + 7.0 * F64(i).sin())
    expect picture.has_color(spot, "#ffd23f") == (i % 2 == 0)
  }

  expect tab.texts(css(".story")) == ["You won 11 of 21 ducks. That’s your best yet."]
  tab.click("Dare a friend")
  expect (tab.copied() else "").starts_with("I read the wind from a bathtub, and won 11 ducks.")
  expect (tab.copied() else "").ends_with("/?voyage=42")

  tab.click("New voyage")
  tab.reload()
  expect tab.texts(css("h2")) == ["Breakfast Bay"] and tab.texts(css(".score")) == ["0 won"]
}

test "a better voyage from before is remembered" {
  tab = open_game(saved: history_with(42, List.filled(7, Point.n), 7, best: 19))
  expect tab.texts(css(".story")) == ["You won 4 of 21 ducks. Your best is 19."]
}

test "a voyage that was saved in the first, narrower weather keeps its ducks" {
  tab = open_game("/?voyage=777", saved: history_with(777, List.filled(7, Point.nne), 7, best: 6))
  expect List.filled_by(7, i => tab.count(css("tbody tr:nth-child({i + 1}) .duck:not(.missed)")))
    == [1, 3, 0, 0, 2, 0, 0]

  expect tab.texts(css(".story")) == ["You won 6 of 21 ducks. That’s your best yet."]
  expect (tab.stored(:local, "history") else "").contains(`"best":6`)
}

test "seven calls that are dead on make an Admiral of the Bath, who can dare a friend" {
  set_time_limit(120s)
  tab = open_game()
  sail(tab, [22.5, 135.0, 247.5, 337.5, 67.5, 292.5, 112.5])
  expect tab.texts(css("h2")) == ["Admiral of the Bath"]
  expect tab.name_of(css("canvas")) == "The tub at rest, with 21 rubber ducks paddling round it."
  wait(1s)
  tab.click("Dare a friend")
  expect tab.is_visible("Copied a link to these same winds.")
}
