// The synthesizer: a soft electric piano, a reedy drone and a bell, in a hall.
import browser
import random
import ./notes { Pitch }
import ./speaker { Speaker }

data Rig { context: AudioContext, input: GainNode }
data Voice { oscillators: List<OscillatorNode>, level: GainNode }

// A browser allows sound only after a click or a key press, so this is made for the first note.
var rig: Rig? = none
var volume = 0
var key_voices = Map<Pitch, Voice>()
var drone_voices = Map<Pitch, Voice>()

pub data Synth {}

pub Synth is Speaker {
  fn press(self, pitch: Pitch) { start_key(pitch) }
  fn release(self, pitch: Pitch) { stop_key(pitch) }
  fn drone(self, pitches: [Pitch]) { change_drone(pitches) }
  fn ring(self, pitch: Pitch) { ring_bell(pitch) }
  fn set_volume(self, percent: Int) { change_volume(percent) }
}

fn frequency(pitch: Pitch) -> F64 { 440.0 * (2.0).pow(F64(pitch - 69) / 12.0) }

// The ear hears a square as a more even slope than a straight line.
fn loudness(percent: Int) -> F64 { F64(percent * percent) / 10_000.0 }

fn start_key(pitch: Pitch) {
  if @rig is none and window.supports("AudioContext") { @rig = build_rig() }
  Rig { context, input } = @rig else return
  wake(context)

  now = context.current_time
  level = GainNode(context, gain: 0.0)
  level.gain.set_target_at_time(0.26, now, 0.004)
  level.gain.set_target_at_time(0.12, now + 0.03, 0.35)
  level.connect(input)

  // The overtones die away faster than the note does, as a struck tine's do.
  body = OscillatorNode(context, frequency: frequency(pitch), type: :triangle)
  body.connect(level)
  body.start(now)
  octave = overtone(context, frequency(pitch) * 2.0, 0.45, 0.6, level)
  sparkle = overtone(context, frequency(pitch) * 4.0, 0.18, 0.12, level)
  @key_voices[pitch] = Voice { oscillators: [body, octave, sparkle], level }
}

// A phone suspends the sound for a call, and a touch may not count as permission until it ends.
action wake(context: AudioContext) {
  overlap if running

  if context.state != :running {
    await context.resume() catch _ {}
  }
}

fn stop_key(pitch: Pitch) {
  if @rig is some(current) { wake(current.context) }
  if @key_voices.swap_remove(pitch) is some(voice) { fade_out(voice, 0.09) }
}

// Pitches that both chords have go on sounding, so a change of mode moves only the third.
fn change_drone(pitches: [Pitch]) {
  current = @rig else return
  for pitch, voice in @drone_voices {
    if not pitches.has(pitch) { fade_out(voice, 0.25) }
  }

  @drone_voices.retain((pitch, _) => pitches.has(pitch))
  for pitch in pitches {
    if not @drone_voices.has(pitch) { @drone_voices[pitch] = reed(current, pitch) }
  }
}

// Two saws that are slightly out of tune beat slowly against each other. They're unequal so that
// they never cancel. Higher reeds are quieter.
fn reed(current: Rig, pitch: Pitch) -> Voice {
  context = current.context
  level = GainNode(context, gain: 0.0)
  level.gain.set_target_at_time(6.5 / frequency(pitch), context.current_time, 0.3)
  level.connect(current.input)
  filter = BiquadFilterNode(context, type: :lowpass, frequency: 700.0)
  filter.connect(level)

  var oscillators = List<OscillatorNode>()
  for (cents, gain) in [(0.0, 1.0), (5.0, 0.35)] {
    hertz = frequency(pitch) * (2.0).pow(cents / 1200.0)
    saw = OscillatorNode(context, frequency: hertz, type: :sawtooth)
    mix = GainNode(context, gain: gain)
    saw.connect(mix)
    mix.connect(filter)
    saw.start(in_step(hertz, context.current_time + 0.03))
    oscillators.push(saw)
  }

  Voice { oscillators, level }
}

// The next time at which a saw can start, so that it's in step with those in other octaves. A saw
// starts halfway up its ramp, so if two start together, the higher cancels the lower's overtone and
// that octave is lost.
fn in_step(hertz: F64, earliest: F64) -> F64 { ((earliest * hertz).ceil() + 0.5) / hertz }

fn ring_bell(pitch: Pitch) {
  Rig { context, input } = @rig else return
  for (ratio, gain, seconds) in [(1.0, 0.07, 0.7), (2.0, 0.035, 0.45), (3.01, 0.02, 0.25)] {
    tone = overtone(context, frequency(pitch) * ratio, gain, seconds, input)
    tone.stop(context.current_time + seconds * 8.0)
  }
}

// A sine that starts now, and loses two thirds of its strength every so many seconds.
fn overtone(
  context: AudioContext,
  hertz: F64,
  gain: F64,
  seconds: F64,
  output: GainNode,
) -> OscillatorNode {
  tone = OscillatorNode(context, frequency: hertz)
  level = GainNode(context, gain: gain)
  level.gain.set_target_at_time(0.0, context.current_time, seconds)
  tone.connect(level)
  level.connect(output)
  tone.start()
  tone
}

// A voice gets a moment to speak first, so that even the quickest tap is heard.
fn fade_out(voice: Voice, seconds: F64) {
  from = voice.level.context.current_time + 0.04
  voice.level.gain.set_target_at_time(0.0, from, seconds)
  for oscillator in voice.oscillators { oscillator.stop(from + seconds * 8.0) }
}

fn change_volume(percent: Int) {
  @volume = percent
  Rig { context, input } = @rig else return
  input.gain.set_target_at_time(loudness(percent), context.current_time, 0.03)
}

// The compressor keeps a fistful of keys from clipping.
fn build_rig() -> Rig {
  context = AudioContext()
  input = GainNode(context, gain: loudness(@volume))
  hall = ConvolverNode(context, buffer: reverberation(context))
  hall_level = GainNode(context, gain: 0.35)
  compressor = DynamicsCompressorNode(context, threshold: -12.0, knee: 8.0, ratio: 14.0)
  input.connect(compressor)
  input.connect(hall)
  hall.connect(hall_level)
  hall_level.connect(compressor)
  compressor.connect(context.destination)
  Rig { context, input }
}

// Two seconds of fading noise sound much like a stone hall's answer to a clap.
fn reverberation(context: AudioContext) -> AudioBuffer {
  length = (context.sample_rate * 2.0).to_int_clamped(1, 400_000)
  buffer = context.create_buffer(2, length, context.sample_rate)
  var noise = random.new(1)
  for channel in 0..2 {
    samples = List.filled_by(length, at => {
      F32((noise.float() * 2.0 - 1.0) * (1.0 - F64(at) / F64(length)).pow(4.0))
    })

    buffer.copy_to_channel(Float32Array(samples), channel)
  }

  buffer
}
