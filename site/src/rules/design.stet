// Pictures to try to grow, and how close a jar has come to one.
import ./grid { Patch, patch_count }
import ./jar { Jar }
import ./letters { Letter }
import ./light { Foil }
import ./species { Species, species_count }
import ./survey

pub table Project | label: Str {
  rainbow         | "Rainbow"
  landscape       | "Landscape"
  initial         | "Initial"
}

// The species that's wanted in each patch, or none where any will do.
pub type Design = List<Species?> where it.size == patch_count

// Purple and green only grow well between these rows, so the designs keep to them.
const top_row = 34
const bottom_row = 70

pub fn initial(letter: Letter) -> Design {
  shape = letter.shape()
  List.filled_by(patch_count, patch => {
    if shape[patch] {
      some(Species.purple)
    } else if Patch(patch).row() >= top_row - 2 {
      some(Species.black)
    } else {
      none
    }
  })
}

// A sun in a purple sky, over black mountains and a green meadow.
pub fn landscape() -> Design { List.filled_by(patch_count, patch => landscape_at(patch)) }

pub const sun_column = 12
pub const sun_row = 41

// Each is a column and a row.
const peaks = [(28, 45), (39, 39), (51, 46)]

fn landscape_at(patch: Patch) -> Species? {
  (column, row) = (patch.column(), patch.row())
  from_sun = F64((column - sun_column).pow(2) + (row - sun_row).pow(2)).sqrt()
  meadow_row = 59.0 + 2.5 * (F64(column) / 7.0).sin()
  if from_sun < 5.5 { return :rust }
  if from_sun < 10.5 or row < top_row or row >= bottom_row { return none }
  if F64(row) > meadow_row { return :green }
  if row >= 54 or peaks.any(((x, y)) => row - y >= (column - x).abs()) { :black } else { :purple }
}

// Foil over all that should be black.
pub fn stencil(design: Design) -> Foil { design.map(wanted => wanted == Species.black) }

pub type Percent = Int where 0 <= it <= 100

// A patch is right when it shows the color that's wanted there. If any will do, it doesn't count.
fn is_right(wanted: Species?, shown: Species?) -> Bool { wanted is not none and shown == wanted }

// Each of the design's colors counts equally, however small its part is.
pub fn likeness(design: Design, jar: Jar) -> Percent {
  var wanted = List.filled(species_count, 0), matched = List.filled(species_count, 0)
  for patch, choice in design {
    kind = choice else continue
    wanted[Int(kind)] += 1
    if is_right(kind, survey.leader(jar, patch)) { matched[Int(kind)] += 1 }
  }

  var scores = List<F64>()
  for i, count in wanted {
    if count > 0 { scores.push(F64(matched[i]) / F64(count)) }
  }

  average_percent(scores)
}

// A rainbow has this percentage of every color.
pub const rainbow_share = 10

pub fn rainbow_progress(jar: Jar) -> Percent {
  average_percent(survey.coverage(jar).map(share => min(share / F64(rainbow_share), 1.0)))
}

// It's rounded down, so that 100 means that nothing is missing.
fn average_percent(scores: [F64]) -> Percent {
  if scores.is_empty() { return 100 }
  (100.0 * scores.sum() / F64(scores.size)).floor().to_int_clamped(0, 100)
}

// A picture that's at least this alike counts as grown.
pub const good_likeness = 85

pub type Verdict = short | grown | more_like(Letter)

// Each letter's design, in the order of the alphabet.
pub type Alphabet = List<Design> where it.size == 26

pub fn alphabet() -> Alphabet { Letter.all.map(initial) }

// The color that each patch shows.
type Face = List<Species?> where it.size == patch_count

fn face_of(jar: Jar) -> Face {
  List.filled_by(patch_count, patch => survey.leader(jar, patch))
}

fn patches_right(design: Design, face: Face) -> Int {
  var count = 0
  for patch, wanted in design {
    if is_right(wanted, face[patch]) { count += 1 }
  }

  count
}

// Initials share most of their patches, so a good score isn't enough. `score` is the letter's own.
fn judge_initial(letter: Letter, score: Percent, designs: Alphabet, jar: Jar) -> Verdict {
  spec right = designs.map(design => patches_right(design, face_of(jar)))
  claim (result == :short) == (score < 85)
  claim (result == :grown) == (score >= 85 and every count in right { count <= right[Int(letter)] })

  // The letter that's named has the most, and is the earliest of those that do.
  claim if result is :more_like(named) {
    every at, count in right {
      if at < Int(named) { count < right[Int(named)] } else { count <= right[Int(named)] }
    }
  }

  if score < good_likeness { return :short }
  face = face_of(jar)
  counts = designs.map(design => patches_right(design, face))
  most = counts.max() else panic("there are letters")
  if counts[Int(letter)] == most { return :grown }
  :more_like(Letter.all[counts.find(most) else panic("some letter has the most")])
}

// A project, with all that it takes to judge it. The designs are slow to make, so it keeps them.
pub type Goal = rainbow | landscape(Design) | initial(Letter, Alphabet)

// A rainbow may have any shape, so it has no design.
pub fn Goal.design(self) -> read Design? {
  match self {
    :rainbow => none
    :landscape(wanted) => wanted
    :initial(letter, designs) => designs[Int(letter)]
  }
}

pub fn Goal.score(self, jar: Jar) -> Percent {
  if @design() is some(wanted) { likeness(wanted, jar) } else { rainbow_progress(jar) }
}

pub fn Goal.target(self) -> Percent {
  if self is :rainbow { 100 } else { good_likeness }
}

// What counts as grown. `score` is the jar's score for this goal.
pub fn Goal.judge(self, score: Percent, jar: Jar) -> Verdict {
  claim (result == :short) == (score < if self is :rainbow { 100 } else { 85 })

  // Only an initial can be taken for something else.
  claim if self is :initial(letter, designs) {
    result == judge_initial(letter, score, designs, jar)
  } else {
    result is :short | :grown
  }

  match self {
    :initial(letter, designs) => judge_initial(letter, score, designs, jar)
    :rainbow | :landscape(_) => if score >= @target() { :grown } else { :short }
  }
}
