// The page's few sounds, which are all made from plain tones.
import browser
import storage
import ../rules/age { Age }

// A speaker may take this long to wake.
const longest_start = 500ms

live muted = storage.slot("muted", false)
pub live is_muted = @muted.value

// A browser allows sound only after a click or a key press, so this is made for the first note.
var audio: AudioContext? = none

// All the notes pass through this, so that they can be cut off together.
var output: GainNode? = none

pub fn toggle() { @muted.set(not @is_muted) }

// The voice drops as the puppy grows.
pub fn bark(age: Age) {
  pitch = 760.0 - 62.0 * F64(Int(age))
  for delay in [0.0, 0.19] {
    play(Note { from: pitch, to: pitch * 0.5, seconds: 0.14, delay, volume: 0.3 })
    play(Note { from: pitch * 2.02, to: pitch * 0.9, seconds: 0.1, delay, volume: 0.12 })
  }
}

pub fn hop() { play(Note { from: 170.0, to: 330.0, seconds: 0.13 }) }
pub fn chime() { play_tune([784.0, 988.0, 1319.0], 0.09) }
pub fn lullaby() { play_tune([659.0, 523.0, 587.0, 392.0], 0.38) }

// A tone that slides from one frequency to another as it fades.
data Note { from: F64, to: F64, seconds: F64, delay: F64 = 0.0, volume: F64 = 0.12 }

fn play_tune(pitches: [F64], beat: F64) {
  for i, pitch in pitches {
    play(Note { from: pitch, to: pitch, seconds: 0.8, delay: F64(i) * beat })
  }
}

// The context's clock stands still while the browser refuses sound, so a note that's given to it
// then would be heard later, along with all the others.
action play(note: Note) {
  overlap if running

  if @is_muted { return }
  if @audio is none and window.supports("AudioContext") { @audio = AudioContext() }
  context = @audio else return
  if context.state != :running and not await starts_at_once(context) { return }
  start = context.current_time + note.delay
  end = start + note.seconds
  tone = OscillatorNode(context, type: :triangle)
  tone.frequency.set_value_at_time(note.from, start)
  tone.frequency.exponential_ramp_to_value_at_time(note.to, end)
  loudness = GainNode(context)
  loudness.gain.set_value_at_time(0.001, start)
  loudness.gain.exponential_ramp_to_value_at_time(note.volume, start + 0.015)
  loudness.gain.exponential_ramp_to_value_at_time(0.001, end)
  tone.connect(loudness)
  loudness.connect(output_of(context))
  tone.start(start)
  tone.stop(end)
}

fn output_of(context: AudioContext) -> GainNode {
  if @output is some(output) { return output }
  fresh = GainNode(context)
  fresh.connect(context.destination)
  @output = fresh
  fresh
}

// Sound can be taken away in the middle of a tune too, as for a phone call.
task cut_off_notes {
  run while @audio is not none

  context = @audio else return
  context.on_statechange(_ => if context.state != :running { @output.take()?.disconnect() })
}

// A browser that won't start just keeps the request waiting, perhaps until the first touch is over.
fn starts_at_once(context: AudioContext) -> Bool {
  (asked, was_touched) = (Clock.monotonic(), has_been_touched())
  await context.resume() catch _ { return false }
  Clock.monotonic() - asked <= longest_start and has_been_touched() == was_touched
}

fn has_been_touched() -> Bool {
  window.navigator.supports("userActivation") and window.navigator.user_activation.has_been_active
}
