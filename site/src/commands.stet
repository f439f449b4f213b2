// What the keyboard can do.
import widgets/shortcuts { Command }
import ./desk
import ./study

pub type Action =
  | earlier
  | later
  | zoom_in
  | zoom_out
  | cursor_earlier
  | cursor_later
  | hide_cursor
  | loop_above
  | loop_below
  | play
  | whole_time

pub live all = every_command(study.whole).filter(command => study.is_made_up or command.id != :play)

fn every_command(whole: Str) -> List<Command<Action>> {
  [
    Command { id: :earlier, label: "Move earlier", keys: "left" },
    Command { id: :later, label: "Move later", keys: "right" },
    Command { id: :zoom_in, label: "Zoom in", keys: "i" },
    Command { id: :zoom_out, label: "Zoom out", keys: "o" },
    Command { id: :cursor_earlier, label: "Move the cursor earlier", keys: "shift+left" },
    Command { id: :cursor_later, label: "Move the cursor later", keys: "shift+right" },
    Command { id: :hide_cursor, label: "Hide the cursor", keys: "escape" },
    Command { id: :loop_above, label: "Select the loop above", keys: "k" },
    Command { id: :loop_below, label: "Select the loop below", keys: "j" },
    Command { id: :play, label: "Play or stop", keys: "p" },
    Command { id: :whole_time, label: "Go back to the whole {whole}", keys: "w" },
  ]
}

pub fn run(chosen: Action) {
  match chosen {
    :earlier => desk.pan(-0.25)
    :later => desk.pan(0.25)
    :zoom_in => desk.zoom(2.0)
    :zoom_out => desk.zoom(0.5)
    :cursor_earlier => desk.step_cursor(-1)
    :cursor_later => desk.step_cursor(1)
    :hide_cursor => desk.point_at(none)
    :loop_above => desk.select_along(-1)
    :loop_below => desk.select_along(1)
    :play => desk.play_or_stop()
    :whole_time => desk.close()
  }
}
