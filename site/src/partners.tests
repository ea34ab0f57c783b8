type Few = Int where 0 <= it <= 4

// Tries every way to seat the seekers from this one on.
fn most_seated(fits: [(Int, Int)], seeker: Int) -> Int {
  if seeker > 4 { return 0 }
  var most = most_seated(fits, seeker + 1)
  for (_, partner) in fits.filter(fit => fit.0 == seeker) {
    most = max(most, 1 + most_seated(fits.filter(fit => fit.1 != partner), seeker + 1))
  }

  most
}

test "as many are seated as can be, each with a partner that fits and is its own" (
  drawn: List<(Few, Few)>,
) {
  var fits = List<(Int, Int)>()
  for (seeker, partner) in drawn {
    if not fits.has((seeker, partner)) { fits.push((seeker, partner)) }
  }

  chosen = choose(fits)
  expect chosen.size == most_seated(fits, 0)
  expect chosen.all((seeker, partner) => fits.has((seeker, partner)))
  expect Set.of(chosen.values()).size == chosen.size
}

test "nobody gives up a first choice without need" {
  chosen = choose([(0, 5), (0, 6), (1, 5), (1, 7)])
  expect (chosen.get(0), chosen.get(1)) == (some(5), some(7))
}

test "a common grave with far more names than burials doesn't take long" {
  fits = List.filled_by(900 * 300, at => (Int(at) / 300, Int(at) % 300))
  expect choose(fits).size == 300
}
