// Capital letters, as shapes on the jar's face.
import ./brush { Brush }
import ./grid { Spot, patch_at }
import ./light { Foil, bare_glass }

pub type Letter =
  | a
  | b
  | c
  | d
  | e
  | f
  | g
  | h
  | i
  | j
  | k
  | l
  | m
  | n
  | o
  | p
  | q
  | r
  | s
  | t
  | u
  | v
  | w
  | x
  | y
  | z

// Each word is one line of the pen. Its points are pairs of digits: 0 to 4 across, and 0 to 6 down.
table lines(letter: Letter) -> Str {
  :a => "062046 1434"
  :b => "0030414233030006364544 3344"
  :c => "4130100105163645"
  :d => "00204244260600"
  :e => "40000646 0333"
  :f => "400006 0333"
  :g => "41301001051636454333"
  :h => "0006 4046 0343"
  :i => "1030 2026 1636"
  :j => "204045361605"
  :k => "0006 401346 0313"
  :l => "000646"
  :m => "0600234046"
  :n => "06004640"
  :o => "103041453616050110"
  :p => "06003041423303"
  :q => "103041453616050110 2446"
  :r => "06003041423303 2346"
  :s => "413010010213334445361605"
  :t => "0040 2026"
  :u => "000516364540"
  :v => "002640"
  :w => "0006234640"
  :x => "0046 4006"
  :y => "002340 2326"
  :z => "00400646"
}

// Which patches the letter covers. It lies at the depths where purple can grow.
pub fn Letter.shape(self) -> Foil {
  var shape: Foil = bare_glass()
  for line in lines(self).words() {
    for at in 2..line.size by 2 {
      Brush.medium.stroke(edit shape, point(line, at - 2), point(line, at), true)
    }
  }

  shape
}

fn point(line: Str, at: Int) -> Spot {
  Spot { column: 15 + 6 * (Int(line[at]) - '0'), row: 37 + 5 * (Int(line[at + 1]) - '0') }
}

test "every letter has its own shape" {
  expect Set.of(Letter.all.map(letter => letter.shape())).size == 26
}

test "an L has a stem on the left and a foot along the bottom" {
  shape = Letter.l.shape()
  expect shape[patch_at(15, 37)] and shape[patch_at(15, 67)] and shape[patch_at(39, 67)]
  expect not shape[patch_at(39, 37)] and not shape[patch_at(27, 52)]
}
