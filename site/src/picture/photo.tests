import ../rules/grid { patch_at }
import ../rules/jar { after_days }

fn color(photo: Photo, column: Int, row: Int) -> (u8, u8, u8) {
  at = patch_at(column, row) * 3
  (photo.colors[at], photo.colors[at + 1], photo.colors[at + 2])
}

test "a new jar is murky water over brown mud" {
  photo = of(Jar(1))
  expect color(photo, 3, 1) == (128, 146, 128) and color(photo, 3, 50) == (124, 98, 68)
}

test "a buried yolk is yellow" {
  var jar = Jar(1)
  expect jar.bury(:egg, patch_at(9, 50))
  expect color(of(jar), 9, 50) == (250, 204, 60)
}

test "each band has its microbe's color" {
  photo = of(after_days(Jar(1), 14))
  expect color(photo, 27, 3) is (0..=90, 150..=255, 130..=255)
  expect color(photo, 27, 21) is (170..=255, 60..=160, 0..=70)
  expect color(photo, 27, 40) is (110..=230, 0..=90, 130..=160)
  expect color(photo, 27, 62) is (0..=160, 110..=200, 0..=70)
  expect color(photo, 27, 86) is (0..=60, 0..=60, 0..=60)
}
