// The table's sounds, which are all made of short tones.
import browser
import ./board { Event }
import ./preferences

var audio: AudioContext? = none

// A browser allows sound only after a click or a key press, so the handlers for those call this.
pub fn wake() {
  if not preferences.plays_sound { return }
  if @audio is none and window.supports("AudioContext") { @audio = AudioContext() }
}

pub fn toggle() {
  preferences.toggle_sound()
  wake()
}

pub fn play(event: Event) {
  match event {
    :knock(_, _, speed) if speed > 20.0 => {
      tone(1500.0, loudness_at(speed), 0.05)
      tone(620.0, loudness_at(speed), 0.08)
    }
    :rail(_, speed) if speed > 20.0 => tone(170.0, loudness_at(speed), 0.1)
    :coupled(_, _) => {
      tone(659.3, 0.16, 0.5)
      tone(987.8, 0.16, 0.7, delay: 0.09)
    }
    :split(_, _) => {
      tone(2400.0, 0.12, 0.06)
      tone(233.1, 0.22, 0.25, delay: 0.03)
    }
    :fell(_, _) => tone(90.0, 0.3, 0.3, delay: 0.15)
    else => return
  }
}

fn loudness_at(speed: F64) -> F64 { min(0.03 + speed / 5000.0, 0.22) }

fn tone(frequency: F64, loudness: F64, seconds: F64, delay: F64 = 0.0) {
  if not preferences.plays_sound { return }
  context = @audio else return
  start = context.current_time + delay
  wave = OscillatorNode(context, frequency: frequency, type: :triangle)
  volume = GainNode(context)
  volume.gain.set_value_at_time(loudness, start)
  volume.gain.exponential_ramp_to_value_at_time(0.001, start + seconds)
  wave.connect(volume)
  volume.connect(context.destination)
  wave.start(start)
  wave.stop(start + seconds)
}
