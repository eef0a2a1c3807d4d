fn clues_left(passage: Passage) -> List<Clue> {
  Clue.all.filter(clue => Crossing(1, passage).clues.has(clue))
}

expect clues_left(:breakfast) == [:smoke, :flag, :ripples, :track, :foam, :spray]
expect clues_left(:chimney) == [:flag, :ripples, :track, :foam, :spray]
expect clues_left(:oil) == [:flag, :track, :foam, :spray]
expect clues_left(:gull) == [:ripples, :track, :foam, :spray]
expect clues_left(:deeps) == [:ripples, :foam, :spray]
expect clues_left(:clear) == [:ripples, :track, :spray]
expect clues_left(:night) == [:flag, :foam, :spray]

test "every crossing is explained by a triangle, and the last two need a second" {
  legs = Passage.all.map(passage => Crossing(1, passage).clues.route.legs().size)
  expect legs == [2, 2, 2, 2, 2, 3, 3]
}

test "no two crossings of a voyage have the same answer" (seed: u32) {
  expect Set.of(Passage.all.map(passage => Crossing(seed, passage).answer())).size == 7
}

test "the first answer can be any point" {
  expect Set.of(List.filled_by(200, seed => Crossing(seed, :breakfast).answer())).size == 16
}
