fn degrees_between(a: Arrow, b: Arrow) -> F64 {
  cross = F64(a.east * b.north - a.north * b.east)
  cross.atan2(F64(a.east * b.east + a.north * b.north)).to_degrees().abs()
}

test "the wind blows toward the middle of the point that was asked for" (seed: u32, answer: Point) {
  var rng = random.new(seed)
  wind = conditions_for(answer, edit rng).wind
  expect point_of(wind) == answer
  expect degrees_between(wind, Arrow.toward(answer.bearing(), 100.0)) < 1.0
}

test "every clue can be read, and only the smoke points with the wind" (seed: u32, answer: Point) {
  var rng = random.new(seed)
  conditions = conditions_for(answer, edit rng)
  for clue in Clue.all {
    reading = conditions.reading(clue)
    expect 4.0 <= reading.knots() <= 14.0
    expect clue == :smoke or degrees_between(reading, conditions.wind) > 33.0
  }
}

// A strong current can turn the bow away from the true wind, but not from the wind over the water.
test "the tub is never towed into the wind that blows over the water" (seed: u32, answer: Point) {
  var rng = random.new(seed)
  day = conditions_for(answer, edit rng)
  expect degrees_between(day.tub.minus(day.current), day.wind.minus(day.current)) < 90.0
}
