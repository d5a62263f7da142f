// The keyboard's shortcuts. One list feeds both the keys and the help.
import widgets/shortcuts { Command }
import ./hand { Tool }
import ./keeping
import ./player
import ./rules/notes { Note }
import ./studio

pub type Action = play | pick_up(Tool) | choose(Note) | undo | redo | name_notes | drop | help

const note_keys: List<shortcuts.Keys> = ["1", "2", "3", "4", "5", "6"]

pub var shows_names = false
pub var shows_help = false
var listener = shortcuts.Listener()

pub live all = [
  Command { id: Action.play, label: "Play or pause", keys: "p" },
  Command { id: Action.undo, label: "Undo", keys: "mod+z" },
  Command { id: Action.redo, label: "Redo", keys: "mod+shift+z" },
  Command { id: Action.drop, label: "Drop the line or the chain", keys: "escape" },
  Command { id: Action.name_notes, label: "Name the notes", keys: "n" },
  Command { id: Action.help, label: "Help", keys: "?" },
].list()
  + Tool.all.map(tool => Command {
    id: Action.pick_up(tool),
    label: tool.label,
    keys: key_for(tool),
  })
  + List.filled_by(studio.glass.palette.size, i => {
    note = studio.glass.palette[i]
    Command { id: Action.choose(note), label: "Recolor with {note.label}", keys: note_keys[i] }
  })

table key_for(tool: Tool) -> shortcuts.Keys {
  :recolor  => "r"
  :lock     => "l"
  :freehand => "f"
  :straight => "s"
  :ring     => "o"
  :erase    => "e"
}

pub fn hear(key: KeyEvent) {
  if @listener.press(key, @all) is some(action) { run(action) }
}

pub fn run(action: Action) {
  claim before player.play_or_pause() { action == :play }

  match action {
    :play => player.play_or_pause()
    :pick_up(tool) => hand.pick_up(tool)
    :choose(note) => {
      hand.choose_note(note)
      player.try_note(note)
    }
    :undo => keeping.undo()
    :redo => keeping.redo()
    :name_notes => @shows_names = not @shows_names
    :drop => hand.pick_up(hand.tool)
    :help => @shows_help = not @shows_help
  }
}
