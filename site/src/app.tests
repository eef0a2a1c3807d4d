import test_tabs { css, open_tab }

with test_tabs

test "the page opens on the first crossing, with the sea painted" {
  tab = open_tab("/?voyage=42")
  expect tab.texts(css("h2")) == ["Breakfast Bay"]
  sea = tab.color_at(css("canvas"), tab.bounding_box(css("canvas")).width - 3.0, 3.0)
  expect sea.a == 255 and sea.b > sea.g > sea.r
}
