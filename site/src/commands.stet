// What the keyboard can do.
import widgets/shortcuts { Command }
import ./editing
import ./playhead
import ./project

pub type Action = play | previous | next | tag | split | drop | add_scene | undo | redo | help

pub const all: List<Command<Action>> = [
  Command { id: :play, label: "Play or pause", keys: "k" },
  Command { id: :previous, label: "Previous moment", keys: "j" },
  Command { id: :next, label: "Next moment", keys: "l" },
  Command { id: :tag, label: "Tag a moment", keys: "t" },
  Command { id: :split, label: "Split at the playhead", keys: "s" },
  Command { id: :drop, label: "Drop or restore the scene", keys: "d" },
  Command { id: :add_scene, label: "Add a scene", keys: "n" },
  Command { id: :undo, label: "Undo", keys: "mod+z" },
  Command { id: :redo, label: "Redo", keys: "mod+shift+z" },
  Command { id: :help, label: "Help", keys: "?" },
]

var listener = shortcuts.Listener()

pub fn press(key: KeyEvent) {
  chosen = @listener.press(key, all) else return

  // A key that's held down would flick a switch on and off.
  if key.repeat and chosen is :play | :drop { return }
  match chosen {
    :play => playhead.play_or_pause()
    :previous => playhead.go_to_previous_moment()
    :next => playhead.go_to_next_moment()
    :tag => editing.tag_a_moment()
    :split => editing.split_at_playhead()
    :drop => editing.drop_or_restore()
    :add_scene => editing.open_form(:new_scene)
    :undo => project.step_back()
    :redo => project.step_forward()
    :help => editing.open_form(:help)
  }
}
