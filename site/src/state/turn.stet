// There's one saved shelf, so a browser's tabs take turns with it. The latest to ask gets it.

// The name of the turn that's going on, if there is one.
pub const turn_key = "jar.turn"

// The name of a turn that another tab is waiting for.
pub const request_key = "jar.request"

// A tab that has crashed or been frozen never answers.
const patience = 1s

// This is none if the browser refuses to store it, and then tabs can't keep out of each other's
// way.
var name: Text? = none

// Waits for any other tab to end its turn, and begins this one's.
pub fn begin() {
  if Storage.get(:local, turn_key) is some(other) {
    _ = Storage.set(:local, request_key, other)
    await race(() => await sleep(patience), () => await wait_until_free())
  }

  _ = Storage.set(:local, turn_key, "{Clock.now().ms()}-{Random.below(1_000_000_000)}")
  @name = Storage.get(:local, turn_key)
}

fn wait_until_free() {
  while Storage.get(:local, turn_key) is not none { await Window.wait_for(["storage"]) }
}

pub fn is_ours() -> Bool { Storage.get(:local, turn_key) == @name }

// Waits until another tab asks for the shelf, or has taken it without an answer. A frozen tab
// misses that, so it looks again when it's shown.
pub fn wait_until_wanted() {
  while is_ours() and (@name is none or Storage.get(:local, request_key) != @name) {
    await Window.wait_for(["storage", "visibilitychange"])
  }
}

pub fn end() {
  if is_ours() { _ = Storage.set(:local, turn_key, none) }
}
