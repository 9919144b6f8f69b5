// The six kinds of microbe, what each one needs, and what it leaves for the others.
import ./light { Light }
import ./luck { Luck, Rate }
import ./mud { Mud, transfer }

// They're in the order of their bands, from the top.
pub type Species = teal | rust | cream | purple | green | black

pub const species_count = 6

pub type Factor =
  | red_or_blue_light
  | amber_light
  | red_light
  | oxygen
  | sulfide
  | sulfate
  | iron
  | food

// A microbe lives only where the factor is above `least` and below `most`. It's fully content from
// `enough` up to `plenty`.
pub data Need {
  factor: Factor,
  least: i32 = -1,
  enough: i32 = 0,
  plenty: i32 = no_limit - 1,
  most: i32 = no_limit,
} where least < enough and enough <= plenty and plenty < most

const no_limit: i32 = 2_000_000_000

const needs_by_species: [[Need; 3]; species_count] = [
  [
    Need { factor: :red_or_blue_light, least: 0, enough: 255 },
    Need { factor: :oxygen, least: 420, enough: 700 },
    Need { factor: :sulfide, plenty: 100, most: 300 },
  ],
  [
    Need { factor: :oxygen, least: 100, enough: 170, plenty: 430, most: 680 },
    Need { factor: :iron, least: 10, enough: 60 },
    Need { factor: :sulfide, plenty: 300, most: 600 },
  ],
  [
    Need { factor: :oxygen, least: 35, enough: 70, plenty: 110, most: 190 },
    Need { factor: :sulfide, least: 5, enough: 40 },
    Need { factor: :food, least: 0, enough: 10 },
  ],
  [
    Need { factor: :amber_light, least: 0, enough: 255 },
    Need { factor: :oxygen, plenty: 35, most: 80 },
    Need { factor: :sulfide, least: 20, enough: 100, plenty: 1250, most: 1600 },
  ],
  [
    Need { factor: :red_light, least: 0, enough: 255 },
    Need { factor: :oxygen, plenty: 10, most: 40 },
    Need { factor: :sulfide, least: 30, enough: 560, plenty: 1250, most: 1600 },
  ],
  [
    Need { factor: :oxygen, plenty: 20, most: 90 },
    Need { factor: :food, least: 0, enough: 60 },
    Need { factor: :sulfate, least: 0, enough: 12 },
  ],
]

pub fn Species.needs(self) -> [Need] { needs_by_species[Int(self)] }

pub fn Factor.level(self, mud: Mud, light: Light) -> Size {
  match self {
    :red_or_blue_light => max(light.blue, light.red / 2)
    :amber_light => light.amber
    :red_light => light.red
    :oxygen => mud.oxygen
    :sulfide => mud.sulfide
    :sulfate => mud.sulfate
    :iron => mud.iron
    :food => mud.food
  }
}

// How well a level meets this need, from 0 for not at all to 255.
pub fn Need.contentment(self, level: Size) -> u8 {
  claim (result > 0) == (@least < level < @most)

  if level <= @least or level >= @most { return 0 }
  if level < @enough { return ramp(level - @least, Int(@enough) - @least) }
  if level > @plenty { return ramp(@most - level, Int(@most) - @plenty) }
  255
}

fn ramp(part: Int, whole: Int) -> u8 {
  require 0 < part < whole

  u8(1 + part * 254 / whole)
}

pub spec fn is_supported(species: Species, mud: Mud, light: Light) -> Bool {
  every need in species.needs() { need.least < need.factor.level(mud, light) < need.most }
}

// The largest colony that this light and chemistry can support. The worst-met need sets it.
pub fn Species.comfort(self, mud: Mud, light: Light) -> u8 {
  claim (result > 0) == is_supported(self, mud, light)

  var worst: u8 = 255
  for need in @needs() {
    worst = min(worst, need.contentment(need.factor.level(mud, light)))
  }

  worst
}

// Purple and green compete for the same place against the glass.
pub table Species.rival(self) -> Species? {
  :purple => :green
  :green  => :purple
  else    => none
}

// A colony of this size feeds for an hour.
pub fn Species.feed(self, edit mud: Mud, population: u8, luck: Luck) {
  claim mud.sulfur() == old mud.sulfur()

  size = Int(population)
  match self {
    :teal => {
      mud.oxygen += luck.share(max(1200 - mud.oxygen, 0), size / 10)
      mud.food += luck.share(size, 8)
    }
    :rust => {
      rusted = luck.share(min(mud.iron, mud.oxygen), size / 6)
      mud.iron -= rusted
      mud.oxygen -= rusted / 2
    }
    :cream => {
      burned = luck.share(min(mud.sulfide, mud.oxygen), size / 2)
      transfer(edit mud.sulfide, edit mud.sulfate, burned)
      mud.oxygen -= burned / 2
    }
    :purple => store_sulfur(edit mud, size / 5, luck)
    :green => store_sulfur(edit mud, size / 8, luck)
    :black => {
      breathed = luck.share(min(mud.sulfate, mud.food * 4), size * 2 / 5)
      transfer(edit mud.sulfate, edit mud.sulfide, breathed)
      mud.food -= min(mud.food, luck.share(breathed, 750))
    }
  }
}

// With light, a microbe can turn sulfide into granules of sulfur, and make food as it does.
fn store_sulfur(edit mud: Mud, rate: Rate, luck: Luck) {
  stored = luck.share(mud.sulfide, rate)
  transfer(edit mud.sulfide, edit mud.granules, stored)
  mud.food += luck.share(stored, 700)
}
