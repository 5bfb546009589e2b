import ./span { written }

const corner = [Spot { x: 0.0, y: 0.0 }, Spot { x: 100.0, y: 0.0 }, Spot { x: 100.0, y: 40.0 }]

expect polyline(spots_of(Span(written("^v")))) == "-100.0,0.0 0.0,0.0 50.0,-86.6 150.0,-86.6"
expect along(corner, 0.25).pair() == "25.0,0.0"
expect along(corner, 1.5).pair() == "100.0,20.0"
expect along(corner, -1.0) == corner[0] and along(corner, 7.0) == corner[2]

test "a spot snaps to the nearest point, or the nearest that's on the grid of triangles" {
  point = Point { x: each(-5..15), y: each(-6..8) }
  for nudge in [Spot { x: -24.0, y: 42.0 }, Spot { x: 24.0, y: -42.0 }] {
    expect nearest_point(spot_of(point) + nudge) == point
    aside = if (point.x + point.y) % 2 == 0 { 0 } else if nudge.x < 0.0 { -1 } else { 1 }
    expect nearest_corner(spot_of(point) + nudge) == Point { ..point, x: point.x + aside }
  }
}
