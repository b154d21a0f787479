// The keyboard's shortcuts.
import widgets/shortcuts { Command }
import ./toolbar { Choice }
import ../play/controls
import ../play/saved_game { Switches }
import ../play/session

pub type Action = choose(Choice) | pause | hurry | villagers

pub const all: List<Command<Action>> = Choice.all.map(choice => Command {
  id: Action.choose(choice),
  label: choice.label,
  keys: choice.shortcut,
})
  + [
    Command { id: Action.pause, label: "Pause or play", keys: "p" },
    Command { id: Action.hurry, label: "Fast or steady", keys: "f" },
    Command { id: Action.villagers, label: "Villagers help or rest", keys: "v" },
  ]

var listener = shortcuts.Listener()

pub fn hear(key: KeyEvent) {
  action = @listener.press(key, all) else return
  Switches { pace, villagers_help, .. } = session.switches
  match action {
    :choose(choice) => controls.choose(choice.tool)
    :pause => session.set_pace(if pace is :paused { :steady } else { :paused })
    :hurry => session.set_pace(if pace is :fast { :steady } else { :fast })
    :villagers => session.set_villagers_help(not villagers_help)
  }
}
