// The sounds are made on the spot, from filtered noise and plain tones.
import browser
import random
import storage
import ./tab_game

live muting = storage.slot("muted", false)
pub live is_muted = @muting.value
live is_silent = @is_muted or tab_game.is_outdated

// A browser allows sound only after a click or a key press, so this is made for the first toss.
var audio: AudioContext? = none

// Every sound goes out through this. Muting unplugs it for good, and later sounds get a new one.
var mixer: GainNode? = none

pub fn toggle() { @muting.set(not @is_muted) }

// This follows the setting and not the button, since another tab can change it too.
task silence {
  run while @is_silent

  if @mixer.take() is some(playing) { playing.disconnect() }
}

fn speaker() -> GainNode? {
  if @is_silent { return none }
  if @audio is none and window.supports("AudioContext") { @audio = AudioContext() }
  if @mixer is none and @audio is some(context) {
    fresh = GainNode(context)
    fresh.connect(context.destination)
    @mixer = fresh
  }

  @mixer
}

pub fn whoosh(seconds: F64, spin: F64) { hiss(500.0 + 900.0 * spin, 220.0, seconds, rise: 0.25) }

pub fn flop() { hiss(420.0, 90.0, 0.3, loudness: 1.6) }

pub fn rip() { hiss(1600.0, 4200.0, 0.35) }

// The words climb a pentatonic scale, through two octaves. The progress is from 0 to 1.
pub fn chime(progress: F64) {
  output = speaker() else return
  context = output.context
  note = (progress * 10.0).to_int_clamped(0, 10)
  semitones = 12 * (note / 5) + [0, 2, 4, 7, 9][note % 5]
  tone = OscillatorNode(context, frequency: 392.0 * (F64(semitones) / 12.0).exp2(), type: :triangle)
  tone.connect(envelope(output, 0.12, 0.005, 0.4))
  tone.start()
  tone.stop(context.current_time + 0.4)
}

fn hiss(from_hertz: F64, to_hertz: F64, seconds: F64, rise: F64 = 0.01, loudness: F64 = 0.5) {
  output = speaker() else return
  context = output.context
  band = BiquadFilterNode(context, type: :bandpass, q: 1.5)
  band.frequency.set_value_at_time(from_hertz, context.current_time)
  band.frequency.exponential_ramp_to_value_at_time(to_hertz, context.current_time + seconds)
  band.connect(envelope(output, loudness, rise, seconds))

  source = AudioBufferSourceNode(context, buffer: noise(seconds))
  source.connect(band)
  source.start()
}

fn noise(seconds: F64) -> AudioBuffer {
  sample_rate = 12_000.0
  length = (seconds * sample_rate).to_int_clamped(1, 100_000)
  var rng = random.new(1)
  samples = List.filled_by(length, _ => F32(2.0 * rng.float() - 1.0))
  buffer = AudioBuffer(length: length, sample_rate: sample_rate)
  buffer.copy_to_channel(Float32Array(samples), 0)
  buffer
}

fn envelope(output: GainNode, loudness: F64, rise: F64, seconds: F64) -> GainNode {
  (volume, now) = (GainNode(output.context), output.context.current_time)
  volume.gain.set_value_at_time(0, now)
  volume.gain.linear_ramp_to_value_at_time(loudness, now + rise)
  volume.gain.exponential_ramp_to_value_at_time(0.002, now + seconds)
  volume.connect(output)
  volume
}
