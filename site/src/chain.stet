// Clues that the player has laid head to tail, and what they add up to.
import ./arrow { Arrow }
import ./clues { Body, Clue, Conditions, Leg }

pub const most_legs = 3

pub type Chain { pub readonly legs: List<Leg> = [] }
  claim @legs.size <= most_legs
  claim every later in 0..@legs.size {
    every earlier in 0..later { @legs[earlier].clue != @legs[later].clue }
  }

pub fn Chain.new() -> Chain { Chain {} }

pub fn Chain.has_room_for(self, clue: Clue) -> Bool {
  claim result == (@legs.size < 3 and every leg in @legs { leg.clue != clue })

  @legs.size < most_legs and @legs.all(leg => leg.clue != clue)
}

pub fn Chain.lay(edit self, leg: Leg) {
  claim @legs == if (old self).has_room_for(leg.clue) { old @legs + [leg] } else { old @legs }

  if @has_room_for(leg.clue) { @legs.push(leg) }
}

pub fn Chain.take_back(edit self) {
  claim @legs == (old @legs)[..max(old @legs.size - 1, 0)]

  _ = @legs.pop()
}

// The arrow from the first tail to the last head.
pub fn Chain.total(self, day: Conditions) -> Arrow {
  claim result.east == @legs.sum(leg => leg.arrow(day).east)
  claim result.north == @legs.sum(leg => leg.arrow(day).north)

  Arrow {
    east: @legs.sum(leg => leg.arrow(day).east),
    north: @legs.sum(leg => leg.arrow(day).north),
  }
}

// The smoke shows the wind itself, so a chain that makes the one makes the other.
pub const wind = Leg { clue: :smoke }

// Three legs take each velocity at most three times, so on this day no two sums agree by chance.
const telling_day = Conditions {
  wind: Arrow { east: 1 },
  current: Arrow { east: 10 },
  tub: Arrow { east: 100 },
}

// The clue, forward or reversed, that the chain adds up to in every weather.
pub fn Chain.makes(self) -> Leg? {
  claim every leg: Leg {
    (result == leg) == every day: Conditions { @total(day) == leg.arrow(day) }
  }

  prove every leg: Leg {
    every day: Conditions {
      if @total(telling_day) == leg.arrow(telling_day) { @total(day) == leg.arrow(day) }
    }
  } by {
    one_day_tells(self, leg, day)
  }

  leg_that_shows(@total(telling_day))
}

fn leg_that_shows(arrow: Arrow) -> Leg? {
  claim every leg: Leg { (result == leg) == (leg.arrow(telling_day) == arrow) }

  for clue in Clue.all {
    for is_reversed in [false, true] {
      leg = Leg { clue, is_reversed }
      if leg.arrow(telling_day) == arrow { return leg }
    }
  }

  none
}

// How many times a leg takes a body's velocity: once, not at all, or once backward.
spec fn share(leg: Leg, body: Body) -> Int {
  claim -1 <= result <= 1

  sign = if leg.is_reversed { -1 } else { 1 }
  if leg.clue.to == body { sign } else if leg.clue.from == body { -sign } else { 0 }
}

proof fn leg_is_its_shares(leg: Leg, day: Conditions) {
  claim leg.arrow(day).east
    == share(leg, :air) * day.wind.east
      + share(leg, :water) * day.current.east
      + share(leg, :tub) * day.tub.east
  claim leg.arrow(day).north
    == share(leg, :air) * day.wind.north
      + share(leg, :water) * day.current.north
      + share(leg, :tub) * day.tub.north
}

proof fn legs_are_their_shares(legs: [Leg], day: Conditions) {
  spec air = legs.sum(leg => share(leg, :air))
  spec water = legs.sum(leg => share(leg, :water))
  spec tub = legs.sum(leg => share(leg, :tub))
  claim air.abs() <= legs.size and water.abs() <= legs.size and tub.abs() <= legs.size
  claim legs.sum(leg => leg.arrow(day).east)
    == air * day.wind.east + water * day.current.east + tub * day.tub.east
  claim legs.sum(leg => leg.arrow(day).north)
    == air * day.wind.north + water * day.current.north + tub * day.tub.north

  if legs.size > 0 {
    leg_is_its_shares(legs[0], day)
    legs_are_their_shares(legs[1..], day)
  }
}

proof fn one_day_tells(chain: Chain, leg: Leg, day: Conditions) {
  claim if chain.total(telling_day) == leg.arrow(telling_day) { chain.total(day) == leg.arrow(day) }

  legs_are_their_shares(chain.legs, telling_day)
  legs_are_their_shares(chain.legs, day)
  leg_is_its_shares(leg, telling_day)
  leg_is_its_shares(leg, day)
}
