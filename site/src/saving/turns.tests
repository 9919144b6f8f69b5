// One of each kind, in the order of the kinds.
fn keys_of(turn: Turn) -> List<Text> {
  [turn.manifest_key(), turn.parting_key(), turn.mark_key(), turn.jar_key(1, 2, 3)]
}

test "keys are spelled as they are in the shelves that people have saved" {
  expect keys_of(Turn { time: 1_800_000_000_000, luck: 42 }) == [
    "shelf:0001800000000000:000000042",
    "shelf:0001800000000000:000000042.parting",
    "shelf:0001800000000000:000000042.mark",
    "shelf:0001800000000000:000000042.jar.1.0000000000000002.3",
  ]
}

fn expect_one_of_each_kind(keys: [Text], owner: Turn) {
  for at, key in keys {
    expect owner_of(key) == owner
    for kind in Kind.all {
      expect owner_if(kind, key) == if Int(kind) == at { some(owner) } else { none }
    }
  }
}

test "a key is of its own kind, and of no other" (time: u32, luck: u16) {
  turn = Turn { time, luck }
  expect_one_of_each_kind(keys_of(turn), turn)
  for ending in [".", ".jar", ".marks", ".parting.1"] {
    expect kind_of(turn.name() + ending) is none
  }
}

test "a key tells whose it is, and sorts by its turn" (first: (u32, u16), second: (u32, u16)) {
  (one, other) = (Turn { time: first.0, luck: first.1 }, Turn { time: second.0, luck: second.1 })
  for at, key in keys_of(one) {
    expect owner_of(key) == one and (key < keys_of(other)[at]) == (one < other)
  }
}

test "the keys from before turns had their own are the oldest turn's, and others are nobody's" {
  expect_one_of_each_kind(["shelf", "shelf.parting", "shelf.mark", "shelf.jar.1.2.3"], oldest)
  for key in ["", "jar.turn", "shelfish", "shelf:1", "shelf:a:b.parting"] {
    expect owner_of(key) is none and Kind.all.all(kind => owner_if(kind, key) is none)
  }
}

test "a later turn's shelf outranks an earlier one's, whatever their stamps" {
  (earlier, later) = (Turn { time: 5, luck: 9 }, Turn { time: 6, luck: 0 })
  expect Version { turn: earlier, stamp: 99 } < Version { turn: later, stamp: 1 }
  expect Version { turn: later, stamp: 1 } < Version { turn: later, stamp: 2 }
}
