// All of the sounds are short tones, so nothing is left ringing when the game stops.
import browser
import storage
import ./rules/fate { Fate }
import ./rules/roller { Roller }

live muted = storage.slot("muted", false)
pub live is_muted = @muted.value

var audio: AudioContext? = none

pub fn toggle() {
  @muted.set(not @is_muted)
  wake()
}

// A browser allows sound only after a click, a key press or a lifted finger, so call this from one.
pub action wake() {
  overlap if running

  if window.supports("UserActivation") and not navigator.user_activation.has_been_active { return }
  if @audio is none and window.supports("AudioContext") { @audio = AudioContext() }
  context = @audio else return

  // If the sound can't start, the game goes on without it.
  await context.resume() catch _ {}
}

// A coin ticks over the weave as it rolls, and rattles faster and faster as it falls.
pub fn play_roll(before: Roller, after: Roller) {
  pitch = 11000.0 / after.coin.radius
  if rattles(after) > rattles(before) {
    ring(pitch * (1.0 + 0.2 * after.wobble), 0.07, 0.03 + 0.05 * after.wobble)
  } else if (after.distance / 5.0).floor() > (before.distance / 5.0).floor() {
    ring(pitch / 14.0 + 3.0 * after.speed, 0.06, 0.03)
  }
}

fn rattles(roller: Roller) -> F64 {
  (14.0 * roller.wobble + 28.0 * roller.wobble.powi(4)).floor()
}

pub fn play_alarm() { play_tune([440.0, 622.0], 0.12) }

pub fn play_fate(fate: Fate) {
  match fate {
    :banked(_) => play_tune([1047.0, 1319.0, 1568.0, 2093.0], 0.7)
    :pocketed(_) => play_tune([330.0, 262.0, 196.0], 0.3)
    :grabbed(_) => play_tune([523.0, 370.0], 0.3)
    :dropped => play_tune([392.0, 294.0, 196.0, 98.0], 0.2)
  }
}

fn play_tune(notes: [F64], seconds: F64) {
  for index, note in notes { ring(note, seconds, 0.12, delay: 0.08 * F64(index)) }
}

fn ring(frequency: F64, seconds: F64, loudness: F64, delay: F64 = 0.0) {
  if @is_muted { return }

  // While sound is held back its clock stands still, so tones would pile up and all sound at once.
  context = @audio else return
  if context.state != :running { return }

  start = context.current_time + delay
  tone = OscillatorNode(context, frequency: frequency, type: :triangle)
  volume = GainNode(context)
  volume.gain.set_value_at_time(loudness, start)
  volume.gain.exponential_ramp_to_value_at_time(0.001, start + seconds)
  tone.connect(volume)
  volume.connect(context.destination)
  tone.start(start)
  tone.stop(start + seconds)
}
