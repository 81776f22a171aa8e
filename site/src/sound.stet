// A few notes for each thing that happens.
import browser
import ./progress

pub type Cue = planted | grew | lit | flawed | hidden | spotted | gulp

const concert_pitch = 440.0
const note_seconds = 0.25
const loudness = 0.1

// The notes are in semitones from concert pitch, and then come the seconds between them.
table tune(cue: Cue) -> (List<Int>, F64) {
  :planted => ([-2, 5], 0.05)
  :grew    => ([-14], 0.0)
  :lit     => ([10, 15], 0.04)
  :flawed  => ([-17, -18], 0.07)
  :hidden  => ([-9, -5, -2, 0, 3, 7, 12, 15], 0.1)
  :spotted => ([-5, -6, -7, -12], 0.2)
  :gulp    => ([3, -2, -9, -14, -7], 0.06)
}

// A browser allows sound only after a click or a key press, so this is made for the first note.
var audio: AudioContext? = none

pub fn play(cue: Cue) {
  if not progress.has_sound { return }
  if @audio is none and window.supports("AudioContext") { @audio = AudioContext() }
  context = @audio else return

  (notes, gap) = tune(cue)
  for index, semitones in notes {
    pluck(context, semitones, context.current_time + F64(index) * gap)
  }
}

fn pluck(context: AudioContext, semitones: Int, start: F64) {
  frequency = concert_pitch * (F64(semitones) / 12.0).exp2()
  tone = OscillatorNode(context, frequency: frequency, type: :triangle)
  volume = GainNode(context)
  volume.gain.set_value_at_time(loudness, start)
  volume.gain.exponential_ramp_to_value_at_time(0.001, start + note_seconds)
  tone.connect(volume)
  volume.connect(context.destination)
  tone.start(start)
  tone.stop(start + note_seconds)
}
