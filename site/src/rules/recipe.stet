// How much egg and paper a jar is filled with.

pub table Egg | label: Str | helpings: u8 {
  no_egg      | "None"     | 0
  a_little    | "A little" | 1
  plenty      | "Plenty"   | 2
}

pub table Paper | label: Str | helpings: u8 {
  no_paper      | "None"     | 0
  some_paper    | "Some"     | 1
  plenty        | "Plenty"   | 2
}

pub data Recipe { egg: Egg, paper: Paper }

pub const usual_recipe = Recipe { egg: :a_little, paper: :some_paper }
