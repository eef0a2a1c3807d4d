// What each clue shows, and which sets of clues are enough to find the wind.
//
// Four things move past one another: the land, the water, the tub and the air. They make six pairs,
// and each pair has a clue. So the wind, which is how the air moves past the land, can be found
// just when the clues link the land to the air.
import ./arrow { Arrow }

// The limit is a hundred knots each way, which is far beyond any bathtub and rules out overflow.
pub type Velocity = Arrow where -1000 <= it.east <= 1000 and -1000 <= it.north <= 1000

// Three velocities, all measured against the land. Everything in the bay is drawn from them.
pub data Conditions { wind: Velocity, current: Velocity, tub: Velocity }

pub type Body = land | water | tub | air

// A clue shows how the body `to` moves, as seen from the body `from`.
pub table Clue | from: Body | to: Body {
  smoke        | :land      | :air
  flag         | :tub       | :air
  ripples      | :water     | :air
  track        | :land      | :tub
  foam         | :land      | :water
  spray        | :tub       | :water
}

// The order in which the night and the fog go for the clues.
pub const easiest_first: List<Clue> = [:smoke, :track, :ripples, :flag, :foam, :spray]

fn Conditions.velocity(self, body: Body) -> Arrow {
  match body {
    :land => Arrow {}
    :water => @current
    :tub => @tub
    :air => @wind
  }
}

// The arrow that a clue shows in these conditions.
pub fn Conditions.reading(self, clue: Clue) -> Arrow {
  claim result == match clue {
    :smoke => @wind
    :flag => @wind.minus(@tub)
    :ripples => @wind.minus(@current)
    :track => @tub
    :foam => @current
    :spray => @current.minus(@tub)
  }

  @velocity(clue.to).minus(@velocity(clue.from))
}

// How the tub moves through the water, which is the way that its bow points.
pub fn Conditions.bow(self) -> Arrow {
  claim result.plus(@reading(:spray)).is_zero()

  @tub.minus(@current)
}

// One step of a route, which follows a clue's arrow or else goes back along it.
pub data Leg { clue: Clue, is_reversed: Bool = false }

pub fn Leg.arrow(self, conditions: Conditions) -> Arrow {
  reading = conditions.reading(@clue)
  if @is_reversed { Arrow {}.minus(reading) } else { reading }
}

// Where each leg's arrow begins when they're laid head to tail, and then where the last one ends.
pub fn corners_of(legs: [Leg], day: Conditions) -> List<Arrow> {
  claim result.size == legs.size + 1 and result.first() == Arrow {}
  claim every i, leg in legs { result[i + 1] == result[i].plus(leg.arrow(day)) }
  claim result[legs.size].east == legs.sum(leg => leg.arrow(day).east)
  claim result[legs.size].north == legs.sum(leg => leg.arrow(day).north)

  var corners: List<Arrow> = [Arrow {}]
  for i, leg in legs { corners.push(corners[i].plus(leg.arrow(day))) }

  corners
}

// The five ways from the land to the air. Those that make the simplest triangles come first.
pub type Route = track_flag | foam_ripples | track_spray_ripples | foam_spray_flag | smoke_alone

pub fn Route.legs(self) -> List<Leg> {
  match self {
    :track_flag => [Leg { clue: :track }, Leg { clue: :flag }]
    :foam_ripples => [Leg { clue: :foam }, Leg { clue: :ripples }]
    :track_spray_ripples => [Leg { clue: :track }, Leg { clue: :spray }, Leg { clue: :ripples }]
    :foam_spray_flag => [
      Leg { clue: :foam },
      Leg { clue: :spray, is_reversed: true },
      Leg { clue: :flag },
    ]
    :smoke_alone => [Leg { clue: :smoke }]
  }
}

// The missing clue that the first two of three legs add up to.
pub fn Route.shortcut(self) -> Clue? {
  match self {
    :track_spray_ripples => :foam
    :foam_spray_flag => :track
    else => none
  }
}

// A route's corners end at the wind.
pub fn Route.corners(self, conditions: Conditions) -> List<Arrow> {
  claim result.size == @legs().size + 1
  claim result.first() == Arrow {} and result.last() == conditions.wind
  claim every i, leg in @legs() { result[i + 1] == result[i].plus(leg.arrow(conditions)) }

  corners_of(@legs(), conditions)
}

fn Route.survives(self, lost: [Clue]) -> Bool { @legs().all(leg => not lost.has(leg.clue)) }

// A set of clues, such as those that a player can see. Other files can only choose them through
// `only` and `remove`, so no crossing can be left without a route to the wind.
pub type Clues { lost: List<Clue>, pub readonly route: Route }
  claim @route.survives(@lost)

pub fn Clues.all() -> Clues { Clues { lost: [], route: :track_flag } }

// Just these clues, unless the wind couldn't be found from them.
pub fn Clues.only(wanted: [Clue]) -> Clues? {
  claim (result is not none) == any route: Route {
    every leg in route.legs() { wanted.has(leg.clue) }
  }

  claim if result is some(clues) {
    every clue: Clue { clues.has(clue) == wanted.has(clue) }
  }

  lost = Clue.all.filter(clue => not wanted.has(clue))
  Clues { lost, route: try Route.all.first_where(way => way.survives(lost)) }
}

pub fn Clues.has(self, clue: Clue) -> Bool { not @lost.has(clue) }

pub fn Clues.list(self) -> List<Clue> { Clue.all.filter(clue => @has(clue)) }

// Removes the clue, unless the wind couldn't be found without it.
pub fn Clues.remove(edit self, clue: Clue) -> Bool {
  claim result == any route: Route {
    every leg in route.legs() { leg.clue != clue and (old self).has(leg.clue) }
  }

  claim every other: Clue {
    @has(other) == ((old self).has(other) and not (result and other == clue))
  }

  lost = @lost + [clue]
  route = Route.all.first_where(way => way.survives(lost)) else return false
  self = Clues { lost, route }
  true
}

pub spec fn Clues.can_spare(self, clue: Clue) -> Bool {
  @has(clue) and any route: Route {
    every leg in route.legs() { leg.clue != clue and @has(leg.clue) }
  }
}

// The order as the help gives it.
spec fn hardness(clue: Clue) -> Int {
  match clue {
    :smoke => 1
    :track => 2
    :ripples => 3
    :flag => 4
    :foam => 5
    :spray => 6
  }
}

// Removes the easiest clue that can be spared, if there is one, and says which it was.
pub fn Clues.remove_easiest(edit self) -> Clue? {
  spec was = old self
  claim every clue: Clue { @has(clue) == (was.has(clue) and result != clue) }
  claim if result is some(taken) { was.can_spare(taken) }
  claim every clue: Clue {
    if was.can_spare(clue) { result is some(taken) and hardness(taken) <= hardness(clue) }
  }

  for clue in easiest_first {
    if @has(clue) and @remove(clue) { return clue }
  }

  none
}

// Whatever has been removed, the clues that remain determine the wind: two days on which they look
// the same have the same wind.
pub proof fn clues_determine_the_wind(clues: Clues, a: Conditions, b: Conditions) {
  require every clue: Clue {
    if clues.has(clue) { a.reading(clue) == b.reading(clue) }
  }

  claim a.wind == b.wind
}

// The explanation never uses a clue that the player couldn't see.
pub proof fn route_is_in_sight(clues: Clues) {
  claim every leg in clues.route.legs() { clues.has(leg.clue) }
}
