fn clues_left(passage: Passage) -> List<Clue> {
  Clue.all.filter(clue => Crossing(1, passage).clues.has(clue))
}

expect clues_left(:breakfast) == [:smoke, :flag, :ripples, :track, :foam, :spray]
expect clues_left(:chimney) == [:flag, :ripples, :track, :foam, :spray]
expect clues_left(:oil) == [:flag, :track, :foam, :spray]
expect clues_left(:gull) == [:ripples, :track, :foam, :spray]
expect clues_left(:deeps) == [:ripples, :foam, :spray]
expect clues_left(:clear) == [:ripples, :track, :spray]
expect clues_left(:night) == [:flag, :foam, :spray]

test "every crossing is explained by a triangle, and the last two need a second" {
  legs = Passage.all.map(passage => Crossing(1, passage).clues.route.legs().size)
  expect legs == [2, 2, 2, 2, 2, 3, 3]
}

test "no two crossings of a voyage have the same answer" (seed: u32) {
  expect Set.of(Passage.all.map(passage => Crossing(seed, passage).answer())).size == 7
}

test "the first answer can be any point" {
  expect Set.of(List.filled_by(200, seed => Crossing(seed, :breakfast).answer())).size == 16
}

fn answers_of(seed: Int) -> List<Point> {
  Passage.all.map(passage => Crossing(seed, passage).answer())
}

expect answers_of(42) == [:nne, :se, :wsw, :nnw, :ene, :wnw, :ese]
expect answers_of(777) == [:nnw, :nne, :nw, :wsw, :n, :sse, :wnw]

// Only calls are saved, so a change to the answers would rescore saved voyages.
test "voyages from first to last have the answers that they've always had" {
  set_time_limit(120s)
  var digest = 0
  for seed in 1..=999_999 by 999 {
    for answer in answers_of(seed) { digest = (digest * 17 + Int(answer)) % 1_000_000_007 }
  }

  expect digest == 369_604_390
}

// Only a seed is shared, so a change to the weather, or to the random numbers behind it, would give
// friends different puzzles.
test "the first two hundred voyages have the weather that friends have shared" {
  var digest = 0
  for seed in 1..=200 {
    for passage in Passage.all {
      day = Crossing(seed, passage).conditions
      for arrow in [day.wind, day.current, day.tub] {
        digest = ((digest * 4001 + arrow.east) * 4001 + arrow.north).floor_mod(1_000_000_007)
      }
    }
  }

  expect digest == 662_399_287
}
