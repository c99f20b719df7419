// The shooter's hand, and the sliders that line up a shot.
import ./aiming
import ./daily
import ./preferences
import ./shot { widest_angle }
import ./shown
import ./wording

pub view Hand() {
  <div
    class="hand seat-{shown.shooter}"
    class.is-daily={daily.is_open}
    role="group"
    aria-label="Pucks in hand"
  >
    for puck in shown.round.hand() {
      word = shown.board.word(puck)
      <button
        class="plain letters-{word.size}"
        class.has-partner={
          preferences.shows_hints
            and aiming.can_aim
            and not shown.board.partners_for(puck).is_empty()
        }
        aria-pressed={shown.stage == :aiming and aiming.shot.puck == puck}
        disabled={not aiming.can_aim}
        on.click={aiming.choose_puck(puck)}
      >
        {word}
      </button>
    }
  </div>
}

pub view Controls() {
  <fieldset class="controls" aria-label="The shot" disabled={not aiming.can_aim}>
    <Slider
      label="Position"
      reading="{aiming.shot.lane}"
      low={0}
      high={100}
      setting={aiming.shot.lane}
      on.move={aiming.set_lane(value)}
    />
    <Slider
      label="Aim"
      reading={wording.aim(aiming.shot.angle)}
      low={-widest_angle}
      high={widest_angle}
      setting={aiming.shot.angle}
      on.move={aiming.set_angle(value)}
    />
    <Slider
      label="Power"
      reading="{aiming.shot.power}%"
      low={1}
      high={100}
      setting={aiming.shot.power}
      on.move={aiming.set_power(value)}
    />
    <button class="primary" on.click={aiming.slide()}>"Slide"</button>
  </fieldset>
}

view Slider(label: Str, reading: Str, low: Int, high: Int, setting: Int, on.move: Int) {
  <label>
    <span>{label} <b>{reading}</b></span>
    <input
      type="range"
      aria-label={label}
      aria-valuetext={reading}
      min={low}
      max={high}
      value={setting}
      on.input={on.move(value)}
      on.keydown={keep_arrows(event)}
    />
  </label>
}

// A slider that has the focus keeps the arrow keys, which are otherwise the page's shortcuts.
fn keep_arrows(event: KeyEvent) {
  if event.key.starts_with("Arrow") { event.stop_propagation() }
}
