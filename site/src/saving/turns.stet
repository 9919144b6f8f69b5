// Tabs take turns with the stored shelf, and each turn stores under keys of its own.
//
// A tab may stall at any moment, even just after it has checked that the turn is its own. But it
// can't write over a later turn's keys, and a later turn's shelf outranks whatever it does write.

// `luck` tells apart two turns that begin at once.
pub data Turn { time: Int, luck: Int }

pub Turn is Ordered

// It comes before any turn that a tab takes.
pub const oldest = Turn { time: 0, luck: 0 }

pub const prefix = "shelf"

// Keys sort by their turn.
fn Turn.name(self) -> Text { "{prefix}:{@time.zero_pad(16)}:{@luck.zero_pad(9)}" }

// What a key holds. A mark says that its turn has begun.
pub type Kind = manifest | parting_copy | mark | jar

pub fn Turn.manifest_key(self) -> Text { @name() }
pub fn Turn.parting_key(self) -> Text { "{@name()}.parting" }
pub fn Turn.mark_key(self) -> Text { "{@name()}.mark" }

// A jar's keys sort by age. `luck` tells apart two tries at the same save.
pub fn Turn.jar_key(self, id: Int, stamp: Int, luck: Int) -> Text {
  "{@name()}.jar.{id}.{stamp.zero_pad(16)}.{luck}"
}

// Whose a key is, if it's of this kind.
pub fn owner_if(kind: Kind, key: Str) -> Turn? {
  if kind_of(key) == kind { owner_of(key) } else { none }
}

fn kind_of(key: Str) -> Kind? {
  match key.split('.').list() {
    [_] => :manifest
    [_, "parting"] => :parting_copy
    [_, "mark"] => :mark
    [_, "jar", _, ..] => :jar
    else => none
  }
}

// A key that names no turn is the oldest's, so every tab's keys outrank it.
pub fn owner_of(key: Str) -> Turn? {
  match key.cut('.').0.split(':').list() {
    [first] if first == prefix => oldest
    [first, time, luck] if first == prefix => Turn {
      time: try time.to_int(),
      luck: try luck.to_int(),
    }
    else => none
  }
}

pub fn latest(keys: [Text]) -> Turn {
  claim every key in keys {
    if owner_of(key) is some(owner) { owner <= result }
  }

  var found = oldest
  for key in keys {
    if owner_of(key) is some(owner) and owner > found { found = owner }
  }

  found
}

// The turn of a tab that asked for the shelf at one time, and learned of the last turn at another.
pub fn Turn.after(last: Turn, asked_at: Int, now: Int, luck: Int) -> Turn {
  // It comes last even if the clock has been set back, unless another tab has asked meanwhile.
  claim (result > last) == not (asked_at < last.time <= now)

  Turn {
    time: if asked_at < last.time <= now { asked_at } else { max(asked_at, last.time + 1) },
    luck,
  }
}

// Which of the stored keys a turn may remove, once it has stored a manifest. A turn is marked
// before it reads. So if there's no later one yet, any that comes will find that manifest.
pub fn Turn.leftovers(self, keys: [Text], needed: [Text]) -> List<Text> {
  // A later turn may rely on any file at all.
  claim every key in keys {
    if owner_of(key) is some(owner) and owner > self { result.is_empty() }
  }

  claim every key in result { not needed.has(key) }

  if latest(keys) > self { return [] }
  keys.filter(key => not needed.has(key))
}

// How recent a shelf is. Stamps only put one turn's changes in order.
pub data Version { turn: Turn, stamp: Int }

pub Version is Ordered
