expect address_of(Round { number: 12, switched_on: Clues.all() }) == "?practice=12"
expect round_in("12", none) == Round { number: 12, switched_on: Clues.all() }

expect round_in("999999", "spray,flag,foam,flag").map(round => "{address_of(round)}")
  == "?practice=999999&clues=flag,foam,spray"

test "a link with a bad number is no good" {
  expect round_in(each("0", "-1", "1000000", "", "duck", "1.5", "99999999999999999999"), none)
    is none
}

test "a link with an unknown clue, or with too few, is no good" {
  expect round_in("12", each("", "smoke,kite", "smoke,", "Smoke", "flag,ripples,spray")) is none
}

test "of the 64 sets of clues, 48 open as linked, and their addresses read back" {
  var good = 0
  for subset in 0..64 {
    wanted = Clue.all.filter(clue => ((subset >> Int(clue)) & 1) == 1)
    round = round_in("12", wanted.map(clue => clue.name).join(",")) else continue
    good += 1
    expect round.number == 12 and round.switched_on.list() == wanted
    address = "{address_of(round)}"
    (start, names) = address.cut_text("&clues=")
    expect start == "?practice=12" and round_in("12", names) == round
  }

  expect good == 48
}

test "the fog comes last in an address, and any value but 1 is no good" {
  expect round_in("12", none, fog: "1").map(round => "{address_of(round)}") == "?practice=12&fog=1"
  expect round_in("12", "track,flag", fog: "1").map(round => "{address_of(round)}")
    == "?practice=12&clues=flag,track&fog=1"
  expect round_in("12", none, fog: each("", "0", "2", "01", "+1", "1 ", "yes", "true")) is none
}
