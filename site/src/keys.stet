// The keyboard's shortcuts.
import widgets/shortcuts { Command }
import ./estate { Item, Standing }
import ./session
import ./worlds { Latitude, band_count }

pub type Action =
  | north
  | south
  | add(Item)
  | remove(Item)
  | flip(Standing)
  | sell_rations
  | end_year
  | undo

pub const commands: List<Command<Action>> = [
  Command { id: :north, label: "Go north", keys: "w" },
  Command { id: :south, label: "Go south", keys: "s" },
  Command { id: :add(:dust), label: "Spread dust", keys: "d" },
  Command { id: :add(:farm), label: "Sow a farm", keys: "f" },
  Command { id: :add(:mirror), label: "Add a mirror", keys: "m" },
  Command { id: :remove(:mirror), label: "Park a mirror", keys: "shift+m" },
  Command { id: :add(:greenhouse), label: "Build a greenhouse", keys: "g" },
  Command { id: :remove(:greenhouse), label: "Sell a greenhouse", keys: "shift+g" },
  Command { id: :flip(:keep_dusted), label: "Keep dusted, on or off", keys: "k" },
  Command { id: :flip(:hold), label: "Hold at 12°, on or off", keys: "h" },
  Command { id: :sell_rations, label: "Sell rations", keys: "r" },
  Command { id: :end_year, label: "End the year", keys: "e" },
  Command { id: :undo, label: "Undo", keys: "mod+z" },
]

var listener = shortcuts.Listener()

pub fn press(event: KeyEvent) {
  chosen = @listener.press(event, commands) else return
  match chosen {
    :north => move_by(-1)
    :south => move_by(1)
    :add(item) => session.give(:add(item, session.selected))
    :remove(item) => session.give(:remove(item, session.selected))
    :flip(which) => session.flip(which, session.selected)
    :sell_rations => session.give(:sell_rations)
    :end_year => session.end_year()
    :undo => session.undo()
  }
}

fn move_by(bands: Int) {
  session.select(Latitude.all[(Int(session.selected) + bands).clamp(0, band_count - 1)])
}
