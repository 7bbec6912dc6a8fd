// The keyboard's shortcuts, which also stand in for dragging the wheel and the dish.
import widgets/shortcuts { Command, Listener }
import ../rules/tools { Tool }
import ./calendar
import ./hand
import ./land

pub type Action = choose(Tool) | jumble | pause | spin | tilt(x: Int, y: Int)

pub const commands: List<Command<Action>> = [
  Command { id: Action.choose(:scatter), label: "Choose Scatter", keys: "1" },
  Command { id: Action.choose(:sweep), label: "Choose Sweep", keys: "2" },
  Command { id: Action.choose(:water), label: "Choose Water", keys: "3" },
  Command { id: Action.jumble, label: "Jumble the field", keys: "j" },
  Command { id: Action.spin, label: "Spin the wheel", keys: "s" },
  Command { id: Action.pause, label: "Pause or play", keys: "p" },
  Command { id: Action.tilt(-1, 0), label: "Tilt left", keys: "left" },
  Command { id: Action.tilt(1, 0), label: "Tilt right", keys: "right" },
  Command { id: Action.tilt(0, -1), label: "Tilt away", keys: "up" },
  Command { id: Action.tilt(0, 1), label: "Tilt toward you", keys: "down" },
]

var listener = Listener()

pub fn press(event: KeyEvent) {
  action = @listener.press(event, commands) else return
  match action {
    :choose(tool) => hand.choose(tool)
    :jumble => hand.jumble()
    :pause if event.repeat => return
    :pause => calendar.set_pace(if calendar.wheel.pace == :still { :gentle } else { :still })
    :spin => calendar.spin()
    :tilt(x, y) => land.nudge(x, y)
  }
}
