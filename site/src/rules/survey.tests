import ./jar { after_days }

test "a new jar has no color, and a grown one is nearly all color" {
  expect coverage(Jar(1)) == List.filled(6, 0.0)
  shares = coverage(after_days(Jar(1), 14))
  expect 90.0 < shares.sum() <= 100.0 and shares.all(share => share > 3.0)
}

test "a patch's outlook follows its colony from bare mud to full growth" {
  var jar = Jar(1)
  patch = patch_at(26, 40)
  expect not jar.sediment[patch].has_crumb
  var seen = List<Outlook>()
  for _ in 0..14 * 24 {
    now = outlook(jar, :purple, patch)
    if not seen.has(now) { seen.push(now) }
    jar.pass_hour()
  }

  expect seen[..3] == [:unreached, :growing, :steady]
  expect outlook(jar, :purple, patch_at(27, 66)) == :crowded_out
  expect outlook(jar, :purple, patch_at(27, 2)) == :has_too_much(:oxygen)
  jar.set_lamp(2, :red)
  expect outlook(jar, :purple, patch) == :lacks(:amber_light)
  jar.set_lamp(0, :red)
  expect outlook(jar, :teal, patch_at(27, 2)) == :shrinking
}

test "a row's average is of that row alone" {
  expect row_average(Jar(1), 30, mud => mud.sulfide) == 120
  expect row_average(Jar(1), 89, mud => mud.sulfate) == 395
}

// The species that have less than 3% of the glass. Green comes and goes over the black band even in
// a jar that's well fed, so black counts wherever it lives.
fn faded(jar: Jar) -> List<Species> {
  var shares = coverage(jar)
  black = jar.life[Int(Species.black)].count(size => size > faintest)
  shares[Int(Species.black)] = F64(black) * 100.0 / F64(patch_count)
  Species.all.filter(kind => shares[Int(kind)] < 3.0)
}

test "a neglected jar warns a month before any band fades, and paper brings them all back" {
  set_time_limit(5m)
  var jar = after_days(Jar(each(1, 2, 3)), 14), days_warned = 0
  while jar.day() < 450 {
    jar = after_days(jar, 1)
    if is_hungry(jar) { days_warned += 1 } else { expect days_warned == 0 }
    if days_warned <= 30 { expect faded(jar) == [] }
    if jar.day() == 200 { expect not is_hungry(jar) }
    if jar.day() == 270 { expect is_hungry(jar) and coverage(jar).sum() > 90.0 }
  }

  expect faded(jar) == [:cream, :purple, :green, :black] and coverage(jar).sum() < 50.0

  for column in [10, 27, 44] { expect jar.bury(:paper, patch_at(column, 72)) }
  expect not is_hungry(jar)
  jar = after_days(jar, 50)
  expect coverage(jar).sum() > 80.0
  jar = after_days(jar, 50)
  expect coverage(jar).all(share => share > 3.0) and not is_hungry(jar)
}
