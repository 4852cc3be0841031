// The game's noises, which are all made up on the spot.
import browser
import storage

// A browser allows sound only after a click or a key press, so this is made for the first noise.
var audio: AudioContext? = none
var static_noise: AudioBuffer? = none

live setting = storage.slot("sound", true)
pub live is_on = @setting.value

pub fn toggle() { @setting.set(not @is_on) }

fn output() -> AudioContext? {
  if not @is_on { return none }
  if @audio is none and window.supports("AudioContext") { @audio = AudioContext() }
  @audio
}

// Plays `source` with its treble cut off at `brightness`, and fades it in and out.
fn play(
  context: AudioContext,
  source: AudioScheduledSourceNode,
  brightness: F64,
  loudness: F64,
  seconds: F64,
) {
  now = context.current_time
  filter = BiquadFilterNode(context, type: :lowpass, frequency: brightness, q: 5)
  volume = GainNode(context)
  volume.gain.set_value_at_time(0, now)
  volume.gain.linear_ramp_to_value_at_time(loudness, now + seconds * 0.15)
  volume.gain.linear_ramp_to_value_at_time(0, now + seconds)
  source.connect(filter)
  filter.connect(volume)
  volume.connect(context.destination)
  source.start(now)
  source.stop(now + seconds)
}

fn voice(from: F64, to: F64, loudness: F64, seconds: F64) {
  context = output() else return
  tone = OscillatorNode(context, type: :sawtooth)
  tone.frequency.set_value_at_time(from, context.current_time)
  tone.frequency.exponential_ramp_to_value_at_time(to, context.current_time + seconds)
  play(context, tone, from * 3.5, loudness, seconds)
}

fn hiss(brightness: F64, loudness: F64, seconds: F64) {
  context = output() else return
  if @static_noise is none {
    buffer = AudioBuffer(length: 44_100, sample_rate: 44_100)
    buffer.copy_to_channel(List.filled_by(44_100, _ => F32(between(-1.0, 1.0))), 0)
    @static_noise = buffer
  }

  source = AudioBufferSourceNode(context, buffer: @static_noise, playback_rate: between(0.7, 1.0))
  play(context, source, brightness, loudness, seconds)
}

fn between(low: F64, high: F64) -> F64 { low + (high - low) * F64(Random.below(1000)) / 1000.0 }

pub fn bark() {
  voice(460.0, 170.0, 0.22, 0.17)
  hiss(1100.0, 0.25, 0.14)
}

// One syllable of a speech, as a dog hears it.
pub fn mumble(pitch: F64) {
  voice(pitch * between(0.9, 1.3), pitch * between(0.8, 1.1), 0.025, 0.16)
}

// `force` runs from 0 for a drip to 1 for the whole lot.
pub fn splash(force: F64) { hiss(between(1200.0, 3200.0), 0.03 + 0.2 * force, 0.6) }

pub fn creak() { voice(70.0, 110.0, 0.09, 0.2) }
pub fn shutter() { hiss(7000.0, 0.25, 0.07) }
