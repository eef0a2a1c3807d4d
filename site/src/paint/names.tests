// Reads the names of explanations and chains back from the canvas's pixels.
import random
import test_tabs { BoundingBox, BrowserTab, css, wait }
import ../chain { Chain }
import ../clues { Clues, Leg }
import ../crossing { Crossing, Passage }
import ../helpers {
  desktop, distance_to, every_chain, narrow_phone, phone, phone_on_its_side, point_to, saved_at,
}
import ../laying
import ../pictures { Likeness, NameStyle, Picture, colors_of, grown, watch }
import ../scene { Scene }
import ../triangle { Triangle }
import ../vector { Streak, Vector }
import ../words

with test_tabs

// The arrows of a crossing's finished explanation, each with its color.
fn explained_arrows(crossing: Crossing) -> List<(Streak, Text)> {
  route = crossing.clues.route
  corners = Triangle { scene: Scene(crossing, 0.0), route, seconds: 60.0 }.corners()
  var arrows = List<(Streak, Text)>()
  for i, leg in route.legs() {
    arrows.push((Streak { tail: corners[i], head: corners[i + 1] }, colors_of(leg.clue)[0]))
  }

  if route.shortcut() is some(clue) {
    arrows.push((Streak.from(Vector {}, corners[2]), colors_of(clue)[0]))
  }

  arrows + [(Streak.from(Vector {}, corners[route.legs().size]), "{words.wind_color}")]
}

// The box round each arrow's name, once it's checked that each arrow shows its own color and has a
// name in it, and that no names overlap.
fn names_in(seed: Int, passage: Passage, window: (Int, Int)) -> List<BoundingBox> {
  crossing = Crossing(seed, passage)
  picture =
    watch("/?voyage={seed}", window, saved: saved_at(seed, passage, call: crossing.answer()))
  arrows = explained_arrows(crossing)
  for (arrow, color) in arrows {
    places = List.filled_by(30, i => arrow.at(0.3 + F64(i) / 67.0))
    expect places.any(place => picture.has_color(place, color))
  }

  names = picture.find_names(arrows, :lettered).filter_map(box => box)
  expect names.size == arrows.size
  for name in names { expect names.count(other => other.overlaps(name)) == 1 }

  names
}

test "on voyage 777's last crossing, all five arrows are named, and the spray's name is longer" {
  set_time_limit(120s)
  names = names_in(777, :night, each((1280, 760), phone))
  expect names[1].width > 2.0 * names[0].width
}

test "by each route to the wind, every arrow of a finished explanation can be told and is named" {
  set_time_limit(120s)
  passage = each(Passage.breakfast, :gull, :clear, :night)
  _ = names_in(300 + Int(passage), passage, [phone, phone_on_its_side][Int(passage) % 2])
}

test "tracing the smoke alone wins three ducks, and its explanation names the smoke and the wind" {
  set_time_limit(120s)
  picture = watch("/?practice=999999&clues=smoke", desktop)
  tab = picture.tab
  clues = Clues.only([:smoke]) else panic("the smoke is enough")
  crossing = Crossing.at_pond(999_999, clues)
  smoke = Scene(crossing, 0.0).streak(:smoke)
  point_to(tab, smoke.tail.x, smoke.tail.y)
  tab.pointer_down()
  point_to(tab, smoke.head.x, smoke.head.y)
  tab.pointer_up()
  tab.click("Call the wind")
  wait(1s)
  expect tab.name_of(css(".verdict .ducks")) == "3 ducks"
  expect tab.texts(css(".working b")) == ["Smoke", "Wind"]

  arrows = explained_arrows(crossing)
  expect picture.find_names(arrows, :lettered) is [some(smoke_name), some(wind_name)]
    and not smoke_name.overlaps(wind_name)
}

// Whether a name's middle is nearest to its own arrow, or a line of its color joins the two. The
// line may pass under another name.
fn is_tied(
  picture: Picture,
  names: [BoundingBox],
  arrows: [(Streak, Text)],
  index: Int,
  style: NameStyle,
) -> Bool {
  (place, (arrow, color)) = (picture.middle_of(names[index]), arrows[index])
  if arrows.all(other => distance_to(arrow, place) <= distance_to(other.0, place)) { return true }

  // A lozenge reaches about this many pixels beyond what's found of its name.
  (likeness, across, down) = match style {
    :lettered => (Likeness.faint, 9.0, 5.0)
    :filled => (Likeness.close, 4.0, 2.0)
  }

  List.filled_by(21, i => Streak { tail: place, head: arrow.at(F64(i) / 20.0) }).any(line => {
    List.filled_by(20, i => F64(i) / 20.0).all(share => {
      spot = picture.middle + line.at(share) * picture.scale
      near = grown(BoundingBox { x: spot.x, y: spot.y, width: 0.0, height: 0.0 }, across, down)
      names.any(box => box.overlaps(near))
        or List
          .filled_by(13, i => line.at(share, aside: F64(i - 6) / 2.0 / picture.scale))
          .any(at => picture.has_color(at, color, likeness: likeness))
    })
  })
}

// In the first two of these, a name has to stand nearer to another arrow than to its own.
test "by each route to the wind, each name of an explanation is tied to its own arrow" {
  set_time_limit(120s)
  (seed, passage) = each((17, Passage.breakfast), (4, :gull), (5, :clear), (6, :night))
  crossing = Crossing(seed, passage)
  picture =
    watch("/?voyage={seed}", narrow_phone, saved: saved_at(seed, passage, call: crossing.answer()))
  arrows = explained_arrows(crossing)
  names = picture.find_names(arrows, :lettered).map(box => box else panic("an arrow has no name"))
  for i in 0..names.size { expect is_tied(picture, names, arrows, i, :lettered) }
}

// Lays a chain, and checks that its names keep apart, and that each is tied to its own arrow.
fn expect_chain_named(number: Int, legs: [Leg], window: (Int, Int)) -> BrowserTab {
  picture = watch("/?practice={number}", window)
  var chain = Chain()
  for leg in legs {
    chain.lay(leg)
    picture.tab.click("Lay the {leg.clue.name}{if leg.is_reversed { " reversed" } else { "" }}")
  }

  wait(1s)
  streaks = laying.arrows_of(chain, Crossing.at_pond(number, Clues.all()).conditions)
  arrows = List.filled_by(legs.size, i => (streaks[i], colors_of(legs[i].clue)[0]))
  names = picture.find_names(arrows, :filled).map(box => box else panic("an arrow has no name"))
  for i, name in names {
    expect names.count(other => other.overlaps(name)) == 1
    expect is_tied(picture, names, arrows, i, :filled)
  }

  picture.tab
}

test "on a phone, each name of a chain that ends in the corner is tied to its own arrow" {
  set_time_limit(120s)
  legs = [
    Leg { clue: :ripples },
    Leg { clue: :foam, is_reversed: true },
    Leg { clue: :spray, is_reversed: true },
  ]
  tab = expect_chain_named(12, legs, (390, 800))
  expect tab.texts(css(".chain p")) == ["Ripples + Foam, reversed + Spray, reversed makes no clue."]
}

test "each name of a chain that's drawn at random, on any round, is tied to its own arrow" {
  set_time_limit(120s)
  sample = each(0..6)
  var chance = random.new(sample)
  chains = every_chain()
  legs = chains[chance.below(chains.size)].legs
  _ = expect_chain_named(1 + chance.below(999_999), legs, [phone, narrow_phone][sample % 2])
}
