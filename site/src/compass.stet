// The sixteen points of the compass: which one an arrow belongs to, and how far apart two are.
import json { Json }
import ./arrow { Arrow }

// The points run clockwise. Each owns a wedge of 22.5°, which begins at its edge and ends just
// short of the next point's. An edge is a direction, given as a million times its sine and cosine.
pub table Point | label: Str | title: Str         | edge_east: Int | edge_north: Int {
  n             | "N"        | "north"            | -195_090       | 980_785
  nne           | "NNE"      | "north-north-east" | 195_090        | 980_785
  ne            | "NE"       | "north-east"       | 555_570        | 831_470
  ene           | "ENE"      | "east-north-east"  | 831_470        | 555_570
  e             | "E"        | "east"             | 980_785        | 195_090
  ese           | "ESE"      | "east-south-east"  | 980_785        | -195_090
  se            | "SE"       | "south-east"       | 831_470        | -555_570
  sse           | "SSE"      | "south-south-east" | 555_570        | -831_470
  s             | "S"        | "south"            | 195_090        | -980_785
  ssw           | "SSW"      | "south-south-west" | -195_090       | -980_785
  sw            | "SW"       | "south-west"       | -555_570       | -831_470
  wsw           | "WSW"      | "west-south-west"  | -831_470       | -555_570
  w             | "W"        | "west"             | -980_785       | -195_090
  wnw           | "WNW"      | "west-north-west"  | -980_785       | 195_090
  nw            | "NW"       | "north-west"       | -831_470       | 555_570
  nnw           | "NNW"      | "north-north-west" | -555_570       | 831_470
}

pub Point is Json

pub const degrees_per_point = 22.5

pub fn Point.bearing(self) -> F64 { F64(Int(self)) * degrees_per_point }

// The point that's this many steps clockwise, or anticlockwise if it's negative.
pub fn Point.turned(self, steps: Int) -> Point {
  // The claims about errors rely on this, so it has a claim of its own.
  claim (Int(result) - Int(self) - steps) % 16 == 0

  Point.all[(Int(self) + steps).floor_mod(16)]
}

pub fn Point.opposite(self) -> Point { @turned(8) }

// Whether the arrow lies along this point's edge, or within half a turn clockwise of it.
fn Point.is_reached_by(self, arrow: Arrow) -> Bool {
  @edge_north * arrow.east >= @edge_east * arrow.north
}

fn Point.holds(self, arrow: Arrow) -> Bool {
  @is_reached_by(arrow) and not @turned(1).is_reached_by(arrow)
}

// The point that an arrow is assigned to. Only an arrow of no length has none.
pub fn point_of(arrow: Arrow) -> Point? {
  claim (result is none) == arrow.is_zero()

  // The result's wedge holds the arrow, and no other wedge does.
  claim every point: Point { point.holds(arrow) == (result == point) }

  Point.all.first_where(point => point.holds(arrow))
}

// The shorter turn from one point to another, in steps clockwise. Half a turn counts as clockwise.
pub fn turn_between(from: Point, to: Point) -> Int {
  claim from.turned(result) == to
  claim -8 < result <= 8

  clockwise = (Int(to) - Int(from)).floor_mod(16)
  if clockwise <= 8 { clockwise } else { clockwise - 16 }
}

// How many points apart two are, the short way round.
pub fn points_apart(a: Point, b: Point) -> Int {
  claim 0 <= result <= 8
  claim a.turned(result) == b or a.turned(-result) == b

  // Nobody is charged for more than some turn that would have got there.
  claim every steps in -16..=16 {
    if a.turned(steps) == b { result <= steps.abs() }
  }

  turn_between(a, b).abs()
}
