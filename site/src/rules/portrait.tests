import ./shapes { Shape }

fn chaotic_shots(shape: Shape) -> Int {
  survey(shape.wall(), Frame.whole(), 400).count(orbit => orbit.is_chaotic)
}

test "a circle's orbits are level lines" {
  orbits = survey(Shape.circle.wall(), Frame.whole(), 50)
  expect orbits.size == 100
  for orbit in orbits {
    expect orbit.points.size == 50
    expect orbit.points.all(point => point.y.is_near(orbit.points[0].y, 1e-10))
  }
}

test "a circle and an ellipse have no chaos, and a racetrack has little else" {
  expect chaotic_shots(:circle) == 0
  expect chaotic_shots(:ellipse) == 0
  expect chaotic_shots(:racetrack) > 60
}

test "a shot's first bounce is plotted where the shot is" {
  (wall, shot) = (Shape.egg.wall(), Shot { position: 0.3, degrees: 45.0 })
  expect chart_point(wall, shot.start(wall)).distance_to(Vector { x: 0.3, y: 0.25 }) < 1e-12
  expect shot_at(point_of_shot(shot)) == shot
}

test "a frame on a stable path has only rings in it" {
  orbits = survey(Shape.plectrum.wall(), Frame.around(Vector { x: 0.5, y: 1.0 / 3.0 }, 16.0), 300)
  expect orbits.all(orbit => not orbit.is_chaotic and not orbit.points.is_empty())

  // The path is a triangle, so a ring that's wholly in view gets every third bounce.
  expect orbits.map(orbit => orbit.points.size).max() == 100
}
