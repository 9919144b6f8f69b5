import bytes
import crc
import ./jar { Jar, after_days, with_snacks }
import ./mud { Mud }
import ./species { Species }
import ./survey { count_sulfur, is_hungry, is_warned_of_sulfur }

pub fn filled(seed: u32, egg: Egg, paper: Paper) -> Jar { Jar(seed, recipe: Recipe { egg, paper }) }

fn fingerprint(jar: Jar) -> Int { crc.crc32(0, bytes.encode(jar)) }

// The numbers were taken from the program as it was before there were recipes.
test "the usual recipe begins and grows exactly as the only one did" {
  set_time_limit(2m)
  (seed, at_first, on_day_20) = each(
    (1, 1_521_748_815, 1_663_969_761),
    (2, 488_608_523, 190_278_646),
    (3, 3_136_261_471, 368_170_977),
  )
  jar = filled(u32(seed), :a_little, :some_paper)
  expect fingerprint(jar) == at_first and fingerprint(after_days(jar, 20)) == on_day_20
}

test "a recipe leaves out or doubles the egg, its sulfide and the paper, and changes nothing else" {
  (egg, egg_times) = each((Egg.no_egg, 0), (Egg.a_little, 1), (Egg.plenty, 2))
  (paper, paper_times) = each((Paper.no_paper, 0), (Paper.some_paper, 1), (Paper.plenty, 2))
  (usual, jar) = (Jar(7), filled(7, egg, paper))
  expect jar.terrain == usual.terrain and jar.life == usual.life
  for patch, here in usual.sediment {
    expect jar.sediment[patch] == Mud {
      ..here,
      egg: here.egg * egg_times,
      sulfide: here.sulfide + (if here.egg > 0 { 900 * (egg_times - 1) } else { 0 }),
      paper: here.paper * paper_times,
    }
  }
}

test "a little egg is halfway between none and plenty, and only plenty warns" (
  seed: u32,
  paper: Paper,
) {
  set_time_limit(2m)
  jars = Egg.all.map(egg => filled(seed, egg, paper))
  totals = jars.map(jar => count_sulfur(jar).total())
  expect totals[0] + totals[2] == 2 * totals[1]
  expect jars.map(is_warned_of_sulfur) == [false, false, true]
}

test "on day 40, black has almost none of a jar with no egg, and about 30% of one with plenty" {
  set_time_limit(2m)
  seed: u32 = each(1, 2)
  black = Egg.all.map(
    egg => survey.coverage(after_days(filled(seed, egg, :some_paper), 40))[Int(Species.black)]
  )
  expect black[0] < black[1] < black[2]
  expect black[0] < 2.0 and 25.0 < black[2] < 35.0
}

test "bare mud is hungry until it has one paper, and takes three eggs but not six" (seed: u32) {
  set_time_limit(2m)
  jar = filled(seed, :no_egg, :no_paper)
  expect is_hungry(jar) and not is_hungry(with_snacks(jar, :paper, 1, 76))
  expect not is_warned_of_sulfur(with_snacks(jar, :egg, 3, 76))
  expect is_warned_of_sulfur(with_snacks(jar, :egg, 6, 76))
}

test "on day 215, a jar with some paper is hungry and one with plenty isn't" {
  set_time_limit(5m)
  with_some = after_days(filled(1, :a_little, :some_paper), 215)
  with_plenty = after_days(filled(1, :a_little, :plenty), 215)
  expect is_hungry(with_some) and not is_hungry(with_plenty)
  expect count_sulfur(with_some).total() == count_sulfur(with_plenty).total()
}
