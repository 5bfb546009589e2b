// Short notes, made in the browser. Each bend has its own pitch, so a crossing plays a tune.
import browser
import storage
import ./game { Game }
import ./span { Bend }

live muted = storage.slot("muted", false)
pub live is_muted = @muted.value

pub fn toggle() { @muted.set(not @is_muted) }

// A browser allows sound only after a click or a key press, so this is made for the first note.
var audio: AudioContext? = none

table pitch(bend: Bend) -> F64 {
  :up       => 392.0
  :straight => 329.6
  :down     => 261.6
}

pub fn move(bend: Bend, before: Game, after: Game) {
  notes([pitch(bend)], 0.0)
  if after.is_won() {
    notes([523.3, 659.3, 784.0, 1046.5], 0.45)
  } else if after.waiting.size < before.waiting.size {
    notes([784.0, 1046.5], 0.4)
  }
}

pub fn bump() { notes([146.8, 110.0], 0.22) }

// Plays them one after another, beginning `delay` seconds from now.
fn notes(frequencies: [F64], delay: F64) {
  if @is_muted { return }
  if @audio is none and window.supports("AudioContext") { @audio = AudioContext() }
  context = @audio else return
  for i, frequency in frequencies {
    begins = context.current_time + delay + 0.11 * F64(i)
    tone = OscillatorNode(context, frequency: frequency, type: :triangle)
    volume = GainNode(context)
    volume.gain.set_value_at_time(0.16, begins)
    volume.gain.exponential_ramp_to_value_at_time(0.001, begins + 0.45)
    tone.connect(volume)
    volume.connect(context.destination)
    tone.start(begins)
    tone.stop(begins + 0.45)
  }
}
