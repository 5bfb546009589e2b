import ./span { written }

const corner = [Spot { x: 0.0, y: 0.0 }, Spot { x: 100.0, y: 0.0 }, Spot { x: 100.0, y: 40.0 }]

expect polyline(spots_of(Span(written("^v")))) == "-100.0,0.0 0.0,0.0 50.0,-86.6 150.0,-86.6"
expect along(corner, 0.25).pair() == "25.0,0.0"
expect along(corner, 1.5).pair() == "100.0,20.0"
expect along(corner, -1.0) == corner[0] and along(corner, 7.0) == corner[2]
