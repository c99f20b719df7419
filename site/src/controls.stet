// The shooter's hand, and the sliders that line up a shot.
import ./daily
import ./game
import ./preferences
import ./shot { widest_angle }
import ./wording

pub view Hand() {
  <div
    class="hand seat-{game.shooter}"
    class.is-daily={daily.is_open}
    role="group"
    aria-label="Pucks in hand"
  >
    for puck in game.round.hand() {
      word = game.board.word(puck)
      <button
        class="plain letters-{word.size}"
        class.has-partner={
          preferences.shows_hints and game.can_aim and not game.board.partners_for(puck).is_empty()
        }
        aria-pressed={game.stage == :aiming and game.shot.puck == puck}
        disabled={not game.can_aim}
        on.click={game.choose_puck(puck)}
      >
        {word}
      </button>
    }
  </div>
}

pub view Controls() {
  <fieldset class="controls" aria-label="The shot" disabled={not game.can_aim}>
    <Slider
      label="Position"
      reading="{game.shot.lane}"
      low={0}
      high={100}
      setting={game.shot.lane}
      on.move={game.set_lane(value)}
    />
    <Slider
      label="Aim"
      reading={wording.aim(game.shot.angle)}
      low={-widest_angle}
      high={widest_angle}
      setting={game.shot.angle}
      on.move={game.set_angle(value)}
    />
    <Slider
      label="Power"
      reading="{game.shot.power}%"
      low={1}
      high={100}
      setting={game.shot.power}
      on.move={game.set_power(value)}
    />
    <button class="primary" on.click={game.slide()}>"Slide"</button>
  </fieldset>
}

view Slider(label: Str, reading: Str, low: Int, high: Int, setting: Int, on.move: Int) {
  <label>
    <span>{label} <b>{reading}</b></span>
    <input
      type="range"
      aria-label={label}
      aria-valuetext={reading}
      min={low}
      max={high}
      value={setting}
      on.input={on.move(value)}
      on.keydown={keep_arrows(event)}
    />
  </label>
}

// A slider that has the focus keeps the arrow keys, which are otherwise the page's shortcuts.
fn keep_arrows(event: KeyEvent) {
  if event.key.starts_with("Arrow") { event.stop_propagation() }
}
