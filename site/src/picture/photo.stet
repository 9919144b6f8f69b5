// How a jar looks at one moment: a color for each patch.
import ../rules/grid { Patch, patch_count }
import ../rules/jar { Jar, hours_per_day }
import ../rules/light { Lamps }
import ../rules/mud { Mud }
import ../rules/noise { between }
import ../rules/species { Species }

// Red, green and blue for each patch in turn.
pub type Colors = List<u8> where it.size == patch_count * 3

pub data Photo { hour: Size, lamps: Lamps, colors: Colors }

pub fn Photo.day(self) -> Size { @hour / hours_per_day }

// Each channel goes from 0 to 255.
pub data Tint { red: F64, green: F64, blue: F64 }

fn rgb(red: F64, green: F64, blue: F64) -> Tint { Tint { red, green, blue } }

fn Tint.toward(self, other: Tint, part: F64) -> Tint {
  held = part.clamp(0.0, 1.0)
  rgb(
    between(@red, other.red, held),
    between(@green, other.green, held),
    between(@blue, other.blue, held),
  )
}

const bare_mud = rgb(124.0, 98.0, 68.0)
const pond_water = rgb(128.0, 146.0, 128.0)
const soot = rgb(24.0, 21.0, 26.0)

// A colony's color lies between two pigments.
table pigments(species: Species) -> (Tint, Tint) {
  :teal   => (rgb(14.0, 112.0, 96.0), rgb(72.0, 196.0, 184.0))
  :rust   => (rgb(176.0, 66.0, 28.0), rgb(240.0, 152.0, 48.0))
  :cream  => (rgb(236.0, 196.0, 128.0), rgb(250.0, 238.0, 206.0))
  :purple => (rgb(226.0, 84.0, 140.0), rgb(118.0, 40.0, 150.0))
  :green  => (rgb(156.0, 190.0, 52.0), rgb(34.0, 116.0, 58.0))
  :black  => (soot, soot)
}

// How far a colony's color is from its first pigment to its second. This shades each band.
fn ripeness(species: Species, mud: Mud) -> F64 {
  match species {
    :teal => (F64(mud.oxygen) - 620.0) / 380.0
    :rust => (F64(mud.oxygen) - 130.0) / 380.0
    :cream => F64(mud.sulfide) / 50.0
    :purple => (F64(mud.sulfide) - 60.0) / 380.0
    :green => (F64(mud.sulfide) - 350.0) / 800.0
    :black => 0.0
  }
}

pub fn of(jar: Jar) -> Photo {
  var colors = List.filled(patch_count * 3, u8(0))
  for patch in 0..patch_count {
    tint = tint_at(jar, patch)
    colors[patch * 3] = u8(tint.red.to_int_clamped(0, 255))
    colors[patch * 3 + 1] = u8(tint.green.to_int_clamped(0, 255))
    colors[patch * 3 + 2] = u8(tint.blue.to_int_clamped(0, 255))
  }

  Photo { hour: jar.hour, lamps: jar.lighting.lamps, colors }
}

// Black microbes stain the mud itself. The others lie over it, against the glass.
fn tint_at(jar: Jar, patch: Patch) -> Tint {
  mud = jar.sediment[patch]
  stain = F64(jar.colony(:black, patch)) / 170.0 + F64(mud.iron_sulfide) / 4000.0
  ground = if jar.terrain[patch].is_water { pond_water } else { bare_mud }
  with_snacks(with_colonies(ground.toward(soot, stain), jar, patch), mud)
}

// Where colonies overlap, the larger one shows far more, so that bands keep their own colors.
fn with_colonies(ground: Tint, jar: Jar, patch: Patch) -> Tint {
  var film = ground, weight = 0.0, thickness = 0.0
  for species in Species.all {
    size = F64(jar.colony(species, patch))
    if size == 0.0 or species == :black { continue }
    (young, ripe) = pigments(species)
    weight += size * size
    thickness += size
    film =
      film.toward(young.toward(ripe, ripeness(species, jar.sediment[patch])), size * size / weight)
  }

  ground.toward(film, thickness / 130.0)
}

// A snack shows until it has mostly dissolved. What a new jar is filled with is too fine to see.
fn with_snacks(tint: Tint, mud: Mud) -> Tint {
  if mud.egg < 2000 and mud.paper < 10_000 and mud.nail == 0 and mud.tablet == 0 { return tint }
  tint
    .toward(rgb(250.0, 204.0, 60.0), (F64(mud.egg) - 2000.0) / 12_000.0)
    .toward(rgb(222.0, 214.0, 196.0), (F64(mud.paper) - 30_000.0) / 70_000.0)
    .toward(rgb(132.0, 140.0, 152.0), (F64(mud.nail) - 2000.0) / 16_000.0)
    .toward(rgb(255.0, 250.0, 232.0), (F64(mud.tablet) - 12_000.0) / 30_000.0)
}
