expect neighbors(0) == [1, 2, 3, 4, 5, 6]
expect neighbors(37) == [19, 38, 60]
expect (facing(0, 0), facing(90, 0), facing(350, 170), facing(-60, 0)) == (100, 0, -100, 50)
expect (lean(37, 0), lean(7, 0), lean(0, 0), lean(49, 0)) == (100, 50, 0, -100)

test "a patch touches only a few that are beside it, and they touch it too" {
  for spot in spots {
    expect 3 <= neighbors(spot).size <= 7
    for other in neighbors(spot) {
      expect neighbors(other).has(spot)
      expect (ring_of(spot) - ring_of(other)).abs() <= 1
      expect spot == 0 or other == 0 or facing(bearing_of(spot), bearing_of(other)) >= 50
    }
  }
}

test "patches touch just when they're close on a plan that's laid out afresh" {
  var middles: List<(F64, F64)> = [(0.0, 0.0)]
  for ring in 1..=4 {
    for place in 0..6 * ring {
      angle = tau * F64(place) / F64(6 * ring)
      middles.push((F64(ring) * angle.sin(), F64(ring) * angle.cos()))
    }
  }

  for spot in spots {
    for other in spots {
      gap = (middles[spot].0 - middles[other].0).hypot(middles[spot].1 - middles[other].1)
      expect neighbors(spot).has(other) == (0.5 < gap < 1.4)
    }
  }
}

test "each pane stands over the outermost patch at its own bearing" (pane: Pane) {
  expect ring_of(spot_below(pane)) == ring_count
  expect bearing_of(spot_below(pane)) == pane * degrees_per_pane
}
