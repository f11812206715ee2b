fn an_hour(number: AfternoonNumber) -> List<Particle> {
  var particles = List<Particle>()
  for second in 0..3600 { particles.append(arrivals(number, second)) }
  particles
}

test "particles arrive at the afternoon's true rate, give or take four standard deviations" {
  number = each(1, 2, 417, 9_999)
  expected = F64(true_rate(number) * 60 / one_a_minute)
  expect (F64(an_hour(number).size) - expected).abs() < 4.0 * expected.sqrt()
}

test "every kind arrives, and another afternoon has other particles" {
  expect Kind.all.all(kind => an_hour(1).any(particle => particle.kind == kind))
  expect an_hour(1)[0] != an_hour(2)[0]
}

test "the true rate is from 24 to 48 a minute" (number: AfternoonNumber) {
  expect 240 <= true_rate(number) <= 480 and true_rate(number) % 10 == 0
}
