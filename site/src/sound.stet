// The sound of the noon bell, and the switch for it.
import browser
import storage

// A bell's partials, as a multiple of its note and a loudness. The one at 1.2 makes it mournful.
const partials: List<(F64, F64)> = [
  (0.5, 0.1), (1.0, 0.12), (1.2, 0.07), (1.5, 0.03), (2.0, 0.05), (3.0, 0.02),
]

const note = 262.0

live muted = storage.slot("how-did-you-know-that-muted", false)
pub live is_muted = @muted.value

// A browser allows sound only after a click or a key press, so this is made for the first toll.
var audio: AudioContext? = none

pub fn toggle() { @muted.set(not @is_muted) }

pub fn toll() {
  if not @is_muted { Speaker.ring() }
}

// A test listens to the bell by standing in for this.
pub port Speaker {
  ring()
}

pub data WebAudio {}

pub WebAudio is Speaker {
  fn ring(self) { play_partials() }
}

fn play_partials() {
  if not window.supports("AudioContext") { return }
  if @audio is none { @audio = AudioContext() }
  context = @audio else return
  now = context.current_time
  for (ratio, loudness) in partials {
    end = now + 4.0 / ratio.sqrt()
    tone = OscillatorNode(context, frequency: note * ratio)
    volume = GainNode(context)
    volume.gain.set_value_at_time(loudness, now)
    volume.gain.exponential_ramp_to_value_at_time(0.0001, end)
    tone.connect(volume)
    volume.connect(context.destination)
    tone.start(now)
    tone.stop(end)
  }
}
