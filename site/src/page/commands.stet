// The keyboard's shortcuts.
import widgets/shortcuts { Command }
import ../rules/liquid { Liquid }
import ./hand
import ./session/marking
import ./session/moves
import ./session/pump

pub type Deed =
  | add(Liquid)
  | flush
  | repeat
  | take_back
  | earlier
  | later
  | clear_mark
  | pump
  | wrench
  | undo
  | redo

pub live commands: List<Command<Deed>> = Liquid.all.map(liquid => Command {
  id: Deed.add(liquid),
  label: "Add {liquid.name}",
  keys: liquid.name[..1],
})
  + [
    Command { id: Deed.flush, label: "Flush", keys: "f" },
    Command { id: Deed.repeat, label: "Repeat", keys: "d" },
    Command { id: Deed.take_back, label: "Shorten the plan", keys: "backspace" },
    Command { id: Deed.earlier, label: "Mark earlier", keys: "," },
    Command { id: Deed.later, label: "Mark later", keys: "." },
    Command { id: Deed.clear_mark, label: "Clear mark", keys: "escape" },
    Command { id: Deed.pump, label: "Pump or pause", keys: "p" },
    Command { id: Deed.wrench, label: "Lift pipe", keys: "l" },
    Command { id: Deed.undo, label: "Undo", keys: "mod+z" },
    Command { id: Deed.redo, label: "Redo", keys: "mod+shift+z" },
  ]

table changes_plan(deed: Deed) -> Bool {
  :earlier or :later or :clear_mark or :pump or :wrench => false
  else => true
}

var listener = shortcuts.Listener()

pub fn press(key: KeyEvent) {
  deed = @listener.press(key, @commands) else return
  if pump.is_step_held and changes_plan(deed) { return }
  match deed {
    :add(liquid) => moves.add(:liquid(liquid))
    :flush => moves.add(:flush)
    // A key that's held would double the plan many times a second.
    :repeat => if not key.repeat { moves.repeat() }
    :take_back => moves.take_back()
    :earlier => marking.move_earlier()
    :later => marking.move_later()
    :clear_mark => marking.clear()
    :pump => pump.toggle()
    :wrench => hand.toggle_wrench()
    :undo => moves.undo()
    :redo => moves.redo()
  }
}
