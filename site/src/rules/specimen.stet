// What a shelf holds: a jar of mud, with its name, its time-lapse and all else that belongs to it.
import bytes { Bytes }
import unicode
import ../picture/album { Album }
import ../picture/photo
import ./design { Project }
import ./jar { Jar }
import ./letters { Letter }
import ./recipe { Recipe }

// Names may repeat, so it's the `id` that tells two apart. A later jar has a larger one.
pub data Specimen {
  key id: Int,
  name: Name,
  recipe: Recipe,
  jar: Jar,
  album: Album,
  project: Project,
  letter: Letter,
}

pub Specimen is Bytes

pub fn Specimen.new(id: Int, take name: Name, seed: u32, recipe: Recipe) -> Specimen {
  jar = Jar(seed, recipe: recipe)
  Specimen { id, name, recipe, album: Album(photo.of(jar)), jar, project: :rainbow, letter: :a }
}

pub const longest_name = 24

// Characters are counted as a reader sees them, so an accented letter or a flag is one.
pub type Name = Text where 1 <= unicode.grapheme_count(it) <= longest_name

pub type BadName = blank | too_long

pub fn name_from(typed: Str) -> Name {
  claim succeeds == (1 <= unicode.grapheme_count(unicode.trim(typed)) <= 24)
  claim if succeeds { result == unicode.trim(typed) }

  trimmed = unicode.trim(typed)
  Name.of(trimmed) else fail if trimmed.is_empty() { BadName.blank } else { BadName.too_long }
}

test "a name is trimmed, and then has 1 to 24 characters" {
  expect name_from("  Pond two  ") == "Pond two" and name_from("x") == "x"
  for blank in ["", "   ", "\u{a0}\u{3000}\t"] { expect name_from(blank) fails BadName.blank }
  for character in ["w", "é", "e\u{301}", "🇳🇿"] {
    expect name_from(" {character.repeat(24)} ") == character.repeat(24)
    expect name_from(character.repeat(25)) fails BadName.too_long
  }
}
