// Each project can be finished by following the page's advice, and none finishes by itself.
import ./grid { patch_at }
import ./jar { after_days }

// The landscape's score, four weeks after its advice is followed.
pub fn landscape_score(take jar: Jar) -> Percent {
  jar.set_foil(stencil(landscape()))
  jar.set_lamp(2, :amber)
  jar.set_lamp(3, :red)
  expect jar.bury(:tablet, patch_at(sun_column, sun_row))
  likeness(landscape(), after_days(jar, 28))
}

test "an initial grows behind its stencil, under amber lamps" {
  set_time_limit(2m)
  (seed, letter) = each((1, Letter.a), (2, Letter.m), (3, Letter.i))
  var jar = after_days(Jar(u32(seed)), 12)
  expect likeness(initial(letter), jar) < 50
  jar.set_foil(stencil(initial(letter)))
  for tier in 0..5 { jar.set_lamp(tier, :amber) }
  expect likeness(initial(letter), after_days(jar, 14)) >= good_likeness
}

test "a landscape grows from its stencil, two lamps and a tablet" {
  set_time_limit(2m)
  var jar = after_days(Jar(u32(each(1, 2, 3))), 12)
  expect likeness(landscape(), jar) < 55
  jar.set_foil(stencil(landscape()))
  jar.set_lamp(2, :amber)
  jar.set_lamp(3, :red)
  expect likeness(landscape(), after_days(jar, 14)) < good_likeness
  expect jar.bury(:tablet, patch_at(sun_column, sun_row))
  expect likeness(landscape(), after_days(jar, 14)) >= good_likeness
}

test "a rainbow needs tablets for its cream" {
  set_time_limit(2m)
  var jar = after_days(Jar(u32(each(1, 2, 3))), 12)
  expect 80 < rainbow_progress(jar) < 100
  expect jar.bury(:tablet, patch_at(14, 48)) and jar.bury(:tablet, patch_at(40, 48))
  expect rainbow_progress(after_days(jar, 14)) == 100
}

test "a small part counts as much as a large one, and an empty design is always met" {
  jar = after_days(Jar(1), 14)
  var design: Design = List.filled(patch_count, none)
  expect likeness(design, jar) == 100
  for column in 0..40 { design[patch_at(column, 2)] = :teal }
  design[patch_at(27, 86)] = :black
  design[patch_at(27, 3)] = :black
  expect likeness(design, jar) == 75
}

test "each project's advice still works on day 200" {
  set_time_limit(5m)
  aged = after_days(Jar(u32(each(1, 4))), 200)

  var rainbow = copy aged
  rainbow.set_foil(List.filled_by(patch_count, patch => Patch(patch).row() >= 78))
  expect rainbow.bury(:tablet, patch_at(14, 48)) and rainbow.bury(:tablet, patch_at(40, 48))
  expect rainbow_progress(after_days(rainbow, 14)) == 100

  expect landscape_score(aged) >= good_likeness

  var lettered = copy aged
  lettered.set_foil(stencil(initial(:a)))
  for tier in 0..5 { lettered.set_lamp(tier, :amber) }
  expect likeness(initial(:a), after_days(lettered, 14)) >= good_likeness
}

fn verdict_on(letter: Letter, designs: Alphabet, jar: Jar) -> Verdict {
  judge_initial(letter, likeness(designs[Int(letter)], jar), designs, jar)
}

test "each of the 26 initials is grown as itself, and as no other" {
  set_time_limit(5m)
  (designs, young) = (alphabet(), after_days(Jar(1), 12))
  for letter in Letter.all {
    var jar = copy young
    jar.set_foil(stencil(initial(letter)))
    for tier in 0..5 { jar.set_lamp(tier, :amber) }
    jar = after_days(jar, 15)
    for chosen in Letter.all {
      expected: Verdict = if chosen == letter {
        :grown
      } else if likeness(initial(chosen), jar) >= 85 {
        :more_like(letter)
      } else {
        :short
      }

      expect verdict_on(chosen, designs, jar) == expected
    }
  }
}

test "a patch is right only if it shows a color that's wanted, and a tie goes to the chosen letter" {
  // Row 2 is teal, and row 86 is black.
  jar = after_days(Jar(1), 14)
  var designs: Alphabet = List.filled(26, Design(List.filled<Species?>(patch_count, none)))
  for letter in [Letter.d, Letter.m] {
    designs[Int(letter)][patch_at(27, 2)] = :teal
    designs[Int(letter)][patch_at(27, 86)] = :black
  }

  designs[Int(Letter.b)][patch_at(27, 2)] = :teal
  for column in 0..9 { designs[Int(Letter.b)][patch_at(column, 86)] = :purple }
  expect designs[..4].map(design => patches_right(design, face_of(jar))) == [0, 1, 0, 2]
  expect patches_right(designs[0], face_of(Jar(1))) == 0
  expect judge_initial(:m, 85, designs, jar) == :grown
    and judge_initial(:m, 84, designs, jar) == :short
  expect judge_initial(:z, 85, designs, jar) == :more_like(:d)
}
