import ./arrow { Arrow }

expect point_of(Arrow {}) is none
expect point_of(Arrow { north: 1 }) == Point.n
expect point_of(Arrow { east: 1 }) == Point.e
expect point_of(Arrow { east: -3, north: -3 }) == Point.sw
expect point_of(Arrow { east: -5, north: 12 }) == Point.nnw

expect points_apart(:nnw, :nne) == 2
expect points_apart(:n, :s) == 8
expect points_apart(:e, :e) == 0
expect turn_between(:nnw, :n) == 1
expect turn_between(:n, :w) == -4
expect Point.wsw.opposite() == :ene

test "an arrow exactly on an edge goes to the point on its clockwise side" (point: Point) {
  expect point_of(Arrow { east: point.edge_east, north: point.edge_north }) == point
}

test "each wedge reaches 11.25° to either side of its point's bearing" {
  for point in Point.all {
    for (offset, steps) in [(-11.26, -1), (-11.24, 0), (0.0, 0), (11.24, 0), (11.26, 1)] {
      expect point_of(Arrow.toward(point.bearing() + offset, 100_000.0)) == point.turned(steps)
    }
  }
}

test "an arrow goes to the point that trigonometry finds nearest" (east: i16, north: i16) {
  point = point_of(Arrow { east, north }) else return
  bearing = F64(east).atan2(F64(north)).to_degrees()
  expect ((bearing - point.bearing() + 180.0).floor_mod(360.0) - 180.0).abs() < 11.2501
}

test "a point's label is its title's initials" {
  for point in Point.all {
    initials = point.title.split('-').list().map(word => word.first_bytes(1).upper_ascii())
    expect initials.join("") == point.label and point.label.lower_ascii() == point.name
  }
}
