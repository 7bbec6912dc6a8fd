// The keyboard's shortcuts, which also stand in for all that the pointer does.
import widgets/shortcuts { Command, Listener }
import ../rules/gear { Gear }
import ./brush
import ./calendar
import ./gesture
import ./hand
import ./land
import ./requests
import ./viewport

pub type Action =
  | choose(Gear)
  | use_tool
  | fill_in
  | put_back
  | wash_off
  | jumble
  | pause
  | spin
  | tilt(x: Int, y: Int)
  | look(x: Int, y: Int)
  | zoom(steps: Int)

pub const commands: List<Command<Action>> = [
  Command { id: Action.choose(:tool(:scatter)), label: "Choose Scatter", keys: "1" },
  Command { id: Action.choose(:tool(:sweep)), label: "Choose Sweep", keys: "2" },
  Command { id: Action.choose(:tool(:water)), label: "Choose Water", keys: "3" },
  Command { id: Action.choose(:dig), label: "Choose Dig", keys: "4" },
  Command { id: Action.choose(:paint), label: "Choose Paint", keys: "5" },
  Command { id: Action.use_tool, label: "Use the tool in the middle of the view", keys: "u" },
  Command { id: Action.fill_in, label: "Fill in the trench", keys: "escape" },
  Command { id: Action.put_back, label: "Put the painted stones back", keys: "b" },
  Command { id: Action.wash_off, label: "Wash off the paint", keys: "w" },
  Command { id: Action.jumble, label: "Jumble the field", keys: "j" },
  Command { id: Action.spin, label: "Spin the wheel", keys: "s" },
  Command { id: Action.pause, label: "Pause or play", keys: "p" },
  Command { id: Action.tilt(-1, 0), label: "Tilt left", keys: "left" },
  Command { id: Action.tilt(1, 0), label: "Tilt right", keys: "right" },
  Command { id: Action.tilt(0, -1), label: "Tilt away", keys: "up" },
  Command { id: Action.tilt(0, 1), label: "Tilt toward you", keys: "down" },
  Command { id: Action.look(-1, 0), label: "Look left", keys: "shift+left" },
  Command { id: Action.look(1, 0), label: "Look right", keys: "shift+right" },
  Command { id: Action.look(0, -1), label: "Look up", keys: "shift+up" },
  Command { id: Action.look(0, 1), label: "Look down", keys: "shift+down" },
  Command { id: Action.zoom(1), label: "Zoom in", keys: "i" },
  Command { id: Action.zoom(-1), label: "Zoom out", keys: "o" },
]

var listener = Listener()

pub fn press(event: KeyEvent) {
  action = @listener.press(event, commands) else return
  match action {
    :choose(gear) => hand.choose(gear)
    :use_tool => {
      aim_at_middle()
      hand.tap_at(viewport.middle, viewport.camera())
    }
    // The trench's panel has heard it already.
    :fill_in => return
    :put_back if event.repeat => return
    :put_back => brush.put_back()
    :wash_off => requests.wash_off()
    :jumble => requests.jumble()
    :pause if event.repeat => return
    :pause => calendar.pause_or_play()
    :spin => calendar.spin()
    :tilt(x, y) => land.nudge(x, y)
    :look(x, y) => {
      aim_at_middle()
      viewport.look(x, y)
    }
    :zoom(steps) => viewport.zoom(steps)
  }
}

// The keys show where they work by the pointer's ring, unless a pointer is at work there.
fn aim_at_middle() {
  if not gesture.is_working() { hand.aim_at(viewport.middle) }
}
