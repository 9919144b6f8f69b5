import ./light { Lamp }

fn living_in(mud: Mud, lamp: Lamp) -> List<Species> {
  Species.all.filter(species => species.comfort(mud, lamp.light) > 0)
}

const fresh = Mud { oxygen: 900, iron: 100, food: 200 }
const stale = Mud { sulfide: 500, sulfate: 100, iron: 100, food: 200 }

test "each depth has its own microbes" {
  expect living_in(fresh, :daylight) == [:teal]
  expect living_in(Mud { ..fresh, oxygen: 300 }, :daylight) == [:rust]
  expect living_in(Mud { ..stale, oxygen: 95 }, :daylight) == [:cream]
  expect living_in(stale, :daylight) == [:purple, :green, :black]
  expect living_in(Mud { ..stale, sulfide: 1600 }, :daylight) == [:black]
  expect living_in(Mud {}, :daylight) == []
}

test "each lamp feeds its own microbes" {
  expect living_in(stale, :amber) == [:purple, :black] and living_in(fresh, :amber) == []
  expect living_in(stale, :red) == [:green, :black] and living_in(fresh, :red) == [:teal]
  expect living_in(stale, :blue) == [:black] and living_in(fresh, :blue) == [:teal]
  expect living_in(stale, :off) == [:black] and living_in(fresh, :off) == []
}

test "contentment rises, levels off and falls" {
  need = Need { factor: :oxygen, least: 10, enough: 20, plenty: 30, most: 50 }
  expect [10, 15, 20, 30, 40, 50].map(level => need.contentment(level))
    == [0, 128, 255, 255, 128, 0]
}

fn fed(species: Species, take mud: Mud) -> Mud {
  species.feed(edit mud, 240, 0)
  mud
}

test "each microbe's leftovers are what another needs" {
  expect fed(:teal, Mud { oxygen: 176 }) == Mud { oxygen: 182 }
  expect fed(:rust, Mud { oxygen: 4096, iron: 4096 }) == Mud { oxygen: 4076, iron: 4056 }
  expect fed(:cream, Mud { oxygen: 4096, sulfide: 4096 })
    == Mud { oxygen: 4036, sulfide: 3976, sulfate: 120 }
  expect fed(:purple, Mud { sulfide: 4096 }) == Mud { sulfide: 4048, granules: 48, food: 8 }
  expect fed(:green, Mud { sulfide: 4096 }) == Mud { sulfide: 4066, granules: 30, food: 5 }
  expect fed(:black, Mud { sulfate: 4096, food: 2000 })
    == Mud { sulfate: 4000, sulfide: 96, food: 1983 }
}
