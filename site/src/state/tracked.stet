// A value that can't be changed without its revision rising. That's far cheaper to compare.

pub type Tracked<T> { pub readonly value: T, pub readonly revision: Int }

pub fn Tracked.new<T>(take value: T) -> Tracked<T> { Tracked { value, revision: 0 } }

pub fn Tracked.change(edit self, apply: fn(edit T)) {
  apply(edit @value)
  @revision += 1
}

// For a change that may be refused. `apply` must then leave the value alone, and return false.
pub fn Tracked.try_change(edit self, apply: fn(edit T) -> Bool) -> Bool {
  is_changed = apply(edit @value)
  if is_changed { @revision += 1 }
  is_changed
}

test "each change raises the revision, unless it's refused" {
  var seen = Tracked(Set<Int>())
  seen.change(it => _ = it.add(1))
  expect seen.revision == 1
  expect not seen.try_change(it => it.add(1)) and seen.revision == 1
  expect seen.try_change(it => it.add(2)) and seen.revision == 2 and seen.value.size == 2
}
