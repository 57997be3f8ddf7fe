// Playing from the keyboard.
import widgets/shortcuts { Command }
import ../rules/tile { Side }
import ../rules/tools { Tool }
import ../state/country
import ../state/hand
import ./toolbox { Slot }

pub type Action = undo | redo | pick(Tool)

pub const commands: List<Command<Action>> = list_commands()

var listener = shortcuts.Listener()

fn list_commands() -> List<Command<Action>> {
  var all = Slot.all.map(slot => Command {
    id: Action.pick(slot.tool),
    label: slot.label,
    keys: "{Int(slot) + 1}",
  })

  all.push(Command { id: :undo, label: "Undo", keys: "mod+z" })
  all.push(Command { id: :redo, label: "Redo", keys: "mod+shift+z" })
  all
}

pub fn press_anywhere(event: KeyEvent) {
  if event.key == "Escape" { hand.cancel() }
  chosen = @listener.press(event, commands) else return
  hand.cancel()
  match chosen {
    :undo => country.go_back()
    :redo => country.go_forward()
    :pick(tool) => hand.pick(tool)
  }
}

pub table arrow(name: Str) -> Side? {
  "ArrowUp"    => :north
  "ArrowRight" => :east
  "ArrowDown"  => :south
  "ArrowLeft"  => :west
  else         => none
}

pub fn is_shortcut(event: KeyEvent) -> Bool { event.ctrl or event.meta or event.alt }

pub fn press_on_map(event: KeyEvent) {
  if is_shortcut(event) { return }
  match arrow(event.key) {
    some(side) if event.shift => hand.drag_cursor(side)
    some(side) => hand.move_cursor(side)
    none if event.key is "Enter" | " " => hand.tap_cursor()
    none => return
  }

  event.prevent_default()
}
