// How an address names a round, as in ?practice=12&clues=flag,foam,spray&fog=1.
import ./clues { Clue, Clues }
import ./numbering { number_in }
import ./practice { Round }

pub fn address_of(round: Round) -> Href {
  names = round.switched_on.list().map(clue => clue.name)
  clues = if names.size == Clue.all.size { "" } else { "&clues={names.join(",")}" }
  fog = if round.has_fog { "&fog=1" } else { "" }

  // An Href in quotes would escape the commas.
  safe_href("?practice={round.number}{clues}{fog}") else panic("a query is a safe link")
}

// The round that a link's three parameters name, unless the link is no good.
pub fn round_in(number: Str, names: Str?, fog: Str? = none) -> Round? {
  has_fog = fog is not none
  if has_fog and fog != "1" { return none }
  Round { number: try number_in(number), switched_on: try clues_in(names), has_fog }
}

fn clues_in(names: Str?) -> Clues? {
  listed = names else return Clues.all()
  var wanted = List<Clue>()
  for name in listed.split(',') { wanted.push(try Clue.from_name(name)) }

  Clues.only(wanted)
}
