import ./design { good_likeness, landscape_score }
import ./jar { after_days, after_eggs, with_snacks }

test "a new jar has no color, and a grown one is nearly all color" {
  expect coverage(Jar(1)) == List.filled(6, 0.0)
  shares = coverage(after_days(Jar(1), 14))
  expect 90.0 < shares.sum() <= 100.0 and shares.all(share => share > 3.0)
}

test "a patch's outlook follows its colony from bare mud to full growth" {
  var jar = Jar(1)
  patch = patch_at(26, 40)
  expect not jar.sediment[patch].has_crumb
  var seen = List<Outlook>()
  for _ in 0..14 * 24 {
    now = outlook(jar, :purple, patch)
    if not seen.has(now) { seen.push(now) }
    jar.pass_hour()
  }

  expect seen[..3] == [:unreached, :growing, :steady]
  expect outlook(jar, :purple, patch_at(27, 66)) == :crowded_out
  expect outlook(jar, :purple, patch_at(27, 2)) == :has_too_much(:oxygen)
  jar.set_lamp(2, :red)
  expect outlook(jar, :purple, patch) == :lacks(:amber_light)
  jar.set_lamp(0, :red)
  expect outlook(jar, :teal, patch_at(27, 2)) == :shrinking
}

test "a row's average is of that row alone" {
  expect row_average(Jar(1), 30, mud => mud.sulfide) == 120
  expect row_average(Jar(1), 89, mud => mud.sulfate) == 395
}

// The species that have less than 3% of the glass. Green comes and goes over the black band even in
// a jar that's well fed, so black counts wherever it lives.
fn faded(jar: Jar) -> List<Species> {
  var shares = coverage(jar)
  black = jar.life[Int(Species.black)].count(size => size > faintest)
  shares[Int(Species.black)] = F64(black) * 100.0 / F64(patch_count)
  Species.all.filter(kind => shares[Int(kind)] < 3.0)
}

test "a neglected jar warns a month before any band fades, and paper brings them all back" {
  set_time_limit(5m)
  var jar = after_days(Jar(each(1, 2, 3)), 14), days_warned = 0
  while jar.day() < 450 {
    jar = after_days(jar, 1)
    if is_hungry(jar) { days_warned += 1 } else { expect days_warned == 0 }
    if days_warned <= 30 { expect faded(jar) == [] }
    if jar.day() == 159 { expect not is_hungry(jar) }
    if jar.day() == 270 { expect is_hungry(jar) and coverage(jar).sum() > 90.0 }
  }

  expect faded(jar) == [:cream, :purple, :green, :black] and coverage(jar).sum() < 50.0

  for column in [10, 27, 44] { expect jar.bury(:paper, patch_at(column, 72)) }
  expect not is_hungry(jar)
  jar = after_days(jar, 50)
  expect coverage(jar).sum() > 80.0
  jar = after_days(jar, 50)
  expect coverage(jar).all(share => share > 3.0) and not is_hungry(jar)
}

pub fn is_warned_of_sulfur(jar: Jar) -> Bool { is_too_rich(jar, usual_sulfur(jar.seed)) }

// Of the first 20,000 jars, these begin with the least sulfur and the most.
const poorest = 15_312
const richest = 19_933

test "the second egg brings the sulfur warning, however much the jar began with" {
  (seed, eggs) = (each(1, poorest, richest), each(0..4))
  expect is_warned_of_sulfur(with_snacks(Jar(u32(seed)), :egg, eggs, 76)) == (eggs >= 2)
}

test "a nail beside each of two eggs clears the warning, and the landscape then grows" {
  set_time_limit(3m)
  var jar = after_eggs(u32(each(2, poorest, richest)), 2)
  expect is_warned_of_sulfur(jar) and landscape_score(jar) < good_likeness
  jar = after_days(with_snacks(jar, :nail, 2, 79), 30)
  expect not is_warned_of_sulfur(jar) and landscape_score(jar) >= good_likeness
  expect count_sulfur(jar).total() == usual_sulfur(jar.seed) + 840_000
  expect is_warned_of_sulfur(with_snacks(jar, :egg, 1, 76))
}

test "twelve eggs need more than one nail, and fifteen let an initial grow" {
  set_time_limit(3m)
  (seed, upper_row, lower_row) = each((1, 68, 80), (2, 76, 84), (3, 82, 87))
  var jar = after_days(with_snacks(after_eggs(u32(seed), 12), :nail, 1, 76), 30)
  expect is_warned_of_sulfur(jar)
  jar = after_days(with_snacks(with_snacks(jar, :nail, 7, upper_row), :nail, 7, lower_row), 30)
  expect not is_warned_of_sulfur(jar)
  jar.set_foil(design.stencil(design.initial(:r)))
  for tier in 0..5 { jar.set_lamp(tier, :amber) }
  expect design.likeness(design.initial(:r), after_days(jar, 28)) >= good_likeness
}

test "the sulfur warning goes once, and comes back once as the iron sulfide weathers" {
  set_time_limit(3m)
  var jar = with_snacks(after_eggs(1, 2), :nail, 2, 79), changes = 0, is_shown = true
  began_with = usual_sulfur(1)
  for _ in 0..180 * 24 {
    jar.pass_hour()
    if is_too_rich(jar, began_with) != is_shown {
      (changes, is_shown) = (changes + 1, not is_shown)
    }
  }

  expect changes == 2
}

type Shade = bare | wrapped | unlit

test "in 300 days with no egg, a jar never has too much sulfur" {
  set_time_limit(5m)
  var jar = Jar(richest)
  match each(Shade.all) {
    :bare => {}
    :wrapped => jar.set_foil(List.filled(patch_count, true))
    :unlit => {
      for tier in 0..5 { jar.set_lamp(tier, :off) }
    }
  }

  for _ in 0..300 {
    jar = after_days(jar, 1)
    expect not is_warned_of_sulfur(jar)
  }
}

test "hunger is announced between days 160 and 210, while the landscape can still be grown" {
  set_time_limit(5m)

  // Of the first 20,000 jars, the last two here begin with the least paper and the most.
  var jar = Jar(each(1, 2, 3, 4, 4422, 12_707))
  while not is_hungry(jar) { jar.pass_hour() }

  // Those who began just before the warning aren't let down, and nor are those who heed it.
  expect landscape_score(jar) >= good_likeness
  fed = with_snacks(jar, :paper, 1, 76)
  expect not is_hungry(fed) and landscape_score(fed) >= good_likeness
  expect 160 <= jar.day() < 210
}
