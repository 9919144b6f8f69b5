fn keys_of(turn: Turn) -> List<Text> {
  [turn.manifest_key(), turn.parting_key(), turn.mark_key(), "{turn.jar_prefix()}1.2.3"]
}

test "a key tells whose it is, and sorts by its turn" (first: (u32, u16), second: (u32, u16)) {
  (one, other) = (Turn { time: first.0, luck: first.1 }, Turn { time: second.0, luck: second.1 })
  for at, key in keys_of(one) {
    expect owner_of(key) == one and (key < keys_of(other)[at]) == (one < other)
  }
}

test "the keys from before turns had their own are the oldest turn's, and others are nobody's" {
  expect keys_of(oldest) == ["shelf", "shelf.parting", "shelf.mark", "shelf.jar.1.2.3"]
  for key in ["", "jar.turn", "shelfish", "shelf:1", "shelf:a:b.parting"] {
    expect owner_of(key) is none
  }
}

test "a later turn's shelf outranks an earlier one's, whatever their stamps" {
  (earlier, later) = (Turn { time: 5, luck: 9 }, Turn { time: 6, luck: 0 })
  expect Version { turn: earlier, stamp: 99 } < Version { turn: later, stamp: 1 }
  expect Version { turn: later, stamp: 1 } < Version { turn: later, stamp: 2 }
}
