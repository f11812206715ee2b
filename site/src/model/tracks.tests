fn track_of(kind: Kind, shape: u16) -> List<Point> {
  ions_of(Particle { kind, delay: 0, crossing: Point { across: 1500, back: 1000, up: 200 }, shape })
}

fn distance(a: Point, b: Point) -> F64 {
  F64((a.across - b.across).pow(2) + (a.back - b.back).pow(2) + (a.up - b.up).pow(2)).sqrt()
}

fn farthest(ions: [Point], from: Point) -> Point {
  ions.max_by(ion => distance(ion, from).to_int_clamped()) else panic("a track has ions")
}

// The distance between a track's ends, and how far it strays from the line between them.
fn measure(ions: [Point]) -> (F64, F64) {
  start = farthest(ions, ions[0])
  end = farthest(ions, start)
  span = distance(start, end)
  var stray = 0.0
  for ion in ions {
    (a, b) = (distance(ion, start), distance(ion, end))
    along = (a * a - b * b + span * span) / (2.0 * span)
    stray = max(stray, max(a * a - along * along, 0.0).sqrt())
  }

  (span, stray)
}

test "alphas are short and thick, muons long and straight, and electrons wander, as the guide says" {
  for shape in 0..50 {
    (alpha_span, alpha_stray) = measure(track_of(:alpha, u16(shape)))
    (muon_span, muon_stray) = measure(track_of(:muon, u16(shape)))
    (_, electron_stray) = measure(track_of(:electron, u16(shape)))
    expect alpha_span < 750.0 and muon_span > 1800.0
    expect muon_stray < 15.0 < alpha_stray and electron_stray > 30.0
  }
}
