// Playing from the keyboard. The arrows follow the way that the table lies on the screen.
import widgets/shortcuts { Command }
import ./aiming
import ./screen
import ./shot { widest_angle }
import ./shown

pub type Move = next_puck | shift(by: Int) | turn(by: Int) | push(by: Int) | slide

pub live commands = commands_for(screen.is_tall)

fn commands_for(is_tall: Bool) -> List<Command<Move>> {
  [
    Command { id: :next_puck, label: "Next word", keys: "n" },
    Command { id: :turn(-5), label: "Aim left", keys: if is_tall { "left" } else { "up" } },
    Command { id: :turn(5), label: "Aim right", keys: if is_tall { "right" } else { "down" } },
    Command { id: :push(2), label: "Harder", keys: if is_tall { "up" } else { "right" } },
    Command { id: :push(-2), label: "Softer", keys: if is_tall { "down" } else { "left" } },
    Command {
      id: :shift(-4),
      label: "Move left",
      keys: if is_tall { "shift+left" } else { "shift+up" },
    },
    Command {
      id: :shift(4),
      label: "Move right",
      keys: if is_tall { "shift+right" } else { "shift+down" },
    },
    Command { id: :slide, label: "Slide", keys: "s" },
  ]
}

var listener = shortcuts.Listener()

pub fn press(event: KeyEvent) {
  move = @listener.press(event, @commands) else return
  match move {
    :next_puck => choose_next_puck()
    :shift(by) => aiming.set_lane((aiming.shot.lane + by).clamp(0, 100))
    :turn(by) => aiming.set_angle((aiming.shot.angle + by).clamp(-widest_angle, widest_angle))
    :push(by) => aiming.set_power((aiming.shot.power + by).clamp(1, 100))

    // A key that's held down mustn't go on to play the next turn.
    :slide => if not event.repeat { aiming.slide() }
  }
}

fn choose_next_puck() {
  hand = shown.round.hand()
  position = hand.find(aiming.shot.puck) else return
  aiming.choose_puck(hand[(position + 1) % hand.size])
}
