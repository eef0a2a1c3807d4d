fn drawn(x: F64, y: F64) -> Sketch {
  var sketch = Sketch()
  sketch.press(1, Vector { x: 10.0, y: 20.0 })
  sketch.move(1, Vector { x: 10.0 + x, y: 20.0 + y })
  sketch.release(1)
  sketch
}

expect Sketch().point() is none
expect drawn(0.0, -50.0).point() == Point.n
expect drawn(50.0, 50.0).point() == Point.se
expect drawn(-92.0, -38.0).point() == Point.wnw
expect drawn(10.0, 10.0).point() is none

// These are 11.2° and 11.3° east of north.
expect drawn(3.96, -20.0).point() == Point.n
expect drawn(3.997, -20.0).point() == Point.nne

test "a click leaves the arrow alone" {
  var sketch = drawn(50.0, 0.0)
  sketch.press(1, Vector {})
  sketch.release(1)
  expect sketch == drawn(50.0, 0.0)
}

test "a second finger neither moves the arrow nor ends the drag" {
  var sketch = Sketch()
  sketch.press(1, Vector {})
  sketch.press(2, Vector { x: 200.0 })
  sketch.move(2, Vector { y: 90.0 })
  sketch.release(2)
  expect sketch.point() is none
  sketch.move(1, Vector { x: -90.0 })
  expect sketch.point() == Point.w
}

test "sixteen turns visit every point in order" {
  var sketch = drawn(-5.0, -80.0)
  for steps in 1..=16 {
    sketch.turn(1)
    expect sketch.point() == Point.all[steps % 16]
  }
}
