// The keyboard shortcuts. They leave the arrow keys to the slider, the tabs and the album.
import widgets/shortcuts { Command }
import ./playback
import ./stage

pub type Shortcut = left | right | earlier | play | later

pub const commands: List<Command<Shortcut>> = [
  Command { id: :left, label: "Slide a room to the left", keys: "a" },
  Command { id: :right, label: "Slide a room to the right", keys: "d" },
  Command { id: :earlier, label: "Go back five minutes", keys: "j" },
  Command { id: :play, label: "Play or pause", keys: "k" },
  Command { id: :later, label: "Go on five minutes", keys: "l" },
]

pub fn obey(shortcut: Shortcut) {
  match shortcut {
    :left => stage.slide_rooms(-1)
    :right => stage.slide_rooms(1)
    :earlier => playback.set_clock(playback.minute - 5)
    :play => playback.toggle()
    :later => playback.set_clock(playback.minute + 5)
  }
}
