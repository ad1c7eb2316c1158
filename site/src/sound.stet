// A cooling glaze really does tick and ring as it cracks, and these are imitations of that.
import browser
import storage
import ./rules/glaze { Ending }

live saved_is_on = storage.slot("is_sound_on", true)
pub live is_on = @saved_is_on.value

var audio: AudioContext? = none

pub fn toggle() { @saved_is_on.set(not @is_on) }

// A browser allows sound only after a press, so this is called for each.
pub action wake() {
  overlap if running

  if not @is_on or not window.supports("AudioContext") { return }
  if @audio is none { @audio = AudioContext() }
  context = @audio else return

  // If the browser still refuses, the game goes on in silence.
  await context.resume() catch _ {}
}

// The ticks are higher and louder where the glaze is tighter.
pub fn tick(tightness: F64) {
  pitch = 1500.0 + 2200.0 * tightness + F64(Random.below(1400))
  tone(pitch, 0.015 + 0.035 * tightness, 0.025)
}

pub fn end(ending: Ending) {
  if ending == :stalled { tone(140.0, 0.2, 0.22) } else { ring(1760.0, 0.08, 0.4) }
}

// This is a pentatonic scale, so any of its notes sound well together.
const scale = [392.0, 440.0, 523.25, 587.33, 659.25]

// Each flower to open rings a step higher than the one before.
pub fn bloom(opened_before: Int, delay: F64) {
  octave = 2.0.powi(opened_before / scale.size)
  ring(scale[opened_before % scale.size] * octave, 0.13, 1.6, delay: delay)
}

pub fn finish() {
  for i, step in [0, 2, 4, 5, 7, 9, 10] { bloom(step, 1.3 + 0.3 * F64(i)) }
}

// Pottery rings with overtones that are out of tune with its note.
fn ring(pitch: F64, volume: F64, seconds: F64, delay: F64 = 0.0) {
  tone(pitch, volume, seconds, delay: delay)
  tone(2.76 * pitch, volume / 4.0, seconds / 3.0, delay: delay)
}

fn tone(pitch: F64, volume: F64, seconds: F64, delay: F64 = 0.0) {
  if not @is_on or not Speaker.is_awake() { return }
  Speaker.play(pitch, volume, seconds, delay)
}

// A test can't hear the browser, so it listens here.
pub port Speaker {
  is_awake() -> Bool
  play(pitch: F64, volume: F64, seconds: F64, delay: F64)
}

pub data WebAudio {}

pub WebAudio is Speaker {
  fn is_awake(self) -> Bool { sound.audio is some(context) and context.state == :running }

  fn play(self, pitch: F64, volume: F64, seconds: F64, delay: F64) {
    context = sound.audio else return
    start = context.current_time + delay
    source = OscillatorNode(context, frequency: pitch)
    envelope = GainNode(context, gain: 0)
    envelope.gain.set_value_at_time(volume, start)
    envelope.gain.exponential_ramp_to_value_at_time(0.0005, start + seconds)
    source.connect(envelope)
    envelope.connect(context.destination)
    source.start(start)
    source.stop(start + seconds)
  }
}
