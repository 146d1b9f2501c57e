import math { pi }

// It's six inches off the floor and faces north, and an inch at 100 inches covers 4 pixels.
fn facing_north() -> Camera {
  Camera(Point { x: 6.0, y: 126.0, z: 6.0 }, -pi / 2.0, 0.5, 800.0, 600.0)
}

test "facing north, what's east is on the right, and the floor is below the horizon" {
  camera = facing_north()
  pixel = camera.pixel(camera.relative(Point { x: 16.0, y: 26.0, z: 0.0 }))
  expect pixel.x.is_near(440.0, 0.001) and pixel.y.is_near(324.0, 0.001)
}

test "what's behind the eye is cut off" {
  behind = [Point { y: 130.0 }, Point { x: 12.0, y: 130.0 }, Point { y: 140.0 }]
  expect facing_north().outline(behind).is_empty()
  underfoot = [Point { y: 26.0 }, Point { x: 12.0, y: 130.0 }, Point { y: 140.0 }]
  outline = facing_north().outline(underfoot)
  expect outline.size == 3 and outline.all(pixel => pixel.y > 300.0)
}

test "a slot narrows to what's seen through it" {
  slot = Slot { left: 100.0, right: 200.0 }
  expect slot.covered_by([Pixel { x: 50.0, y: 0.0 }, Pixel { x: 150.0, y: 9.0 }])
    == Slot { left: 100.0, right: 150.0 }
  expect slot.covered_by([Pixel { x: 250.0, y: 0.0 }, Pixel { x: 300.0, y: 9.0 }]) is none
  expect slot.covered_by([]) is none
}
