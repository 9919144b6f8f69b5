// The page's shortcuts. The keys that work only on the jar are in presses.stet.
import widgets/shortcuts { Command }
import ../saving/saving
import ./hands
import ./lapse
import ./shelf

pub type Action = look | wrap | peel | peek | undo | pause | time_lapse | leave_time_lapse | help

pub var shows_help = false

var listener = shortcuts.Listener()

pub live available: List<Command<Action>> = if lapse.is_open {
  lapse_commands()
} else {
  jar_commands()
}

fn jar_commands() -> List<Command<Action>> {
  [
    Command { id: :look, label: "Look", keys: "l" },
    Command { id: :wrap, label: "Wrap", keys: "w" },
    Command { id: :peel, label: "Peel", keys: "e" },
    Command { id: :peek, label: "Peek under the foil", keys: "k" },
    Command { id: :undo, label: "Undo the last foil", keys: "mod+z" },
    Command { id: :pause, label: "Pause or resume", keys: "p" },
    Command { id: :time_lapse, label: "Time-lapse", keys: "t" },
    Command { id: :help, label: "How it works", keys: "?" },
  ]
}

fn lapse_commands() -> List<Command<Action>> {
  [
    Command { id: :pause, label: "Stop or play", keys: "p" },
    Command { id: :leave_time_lapse, label: "Back to the jar", keys: "escape" },
    Command { id: :help, label: "How it works", keys: "?" },
  ]
}

pub fn press(event: KeyEvent) {
  if not saving.is_ready { return }
  chosen = @listener.press(event, @available) else return
  match chosen {
    :look => hands.choose(:look)
    :wrap => hands.choose(:wrap)
    :peel => hands.choose(:peel)
    :peek => hands.toggle_peeking()
    :undo => hands.undo_foil()
    :pause => if lapse.is_open { lapse.toggle_playing() } else { shelf.toggle_pause() }
    :time_lapse => lapse.open()
    :leave_time_lapse => lapse.close()
    :help => show_help(true)
  }
}

pub fn show_help(is_shown: Bool) { @shows_help = is_shown }
