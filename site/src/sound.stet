// The small noises that the soup makes. Larger drops sound deeper.
import browser
import ./soup/splash { Splash }

// A crowd of drops that merge at once would only be a din.
const most_notes_at_once = 3

// A note slides from one pitch to another, in hertz, as it fades.
type Note { from: F64, to: F64, seconds: F64, volume: F64 }

pub var is_on = false

// A browser allows sound only after a click, so this is made when sound is first turned on.
var audio: AudioContext? = none

pub fn toggle() {
  @is_on = not @is_on
  if @audio is none and window.supports("AudioContext") { @audio = AudioContext() }
}

// Plays the splashes that were made in the last tick.
pub fn play_new(splashes: [Splash]) {
  if not @is_on { return }
  context = @audio else return
  for i, note in splashes.filter(splash => splash.age == 0).filter_map(note_for) {
    if i < most_notes_at_once { play(context, note) }
  }
}

fn note_for(splash: Splash) -> Note? {
  pitch = 2400.0 / splash.radius.sqrt()
  match splash.cause {
    :joined(_, _) => Note { from: 0.7 * pitch, to: 1.5 * pitch, seconds: 0.22, volume: 0.2 }
    :parted(_, _) => Note { from: 1.8 * pitch, to: 1.1 * pitch, seconds: 0.09, volume: 0.09 }
    :dripped => Note { from: pitch, to: 1.8 * pitch, seconds: 0.09, volume: 0.06 }
    :tossed => Note { from: 2.0 * pitch, to: 2.2 * pitch, seconds: 0.04, volume: 0.03 }
    :sliced(_) => none
  }
}

fn play(context: AudioContext, note: Note) {
  start = context.current_time
  end = start + note.seconds
  tone = OscillatorNode(context, type: :sine)
  tone.frequency.set_value_at_time(note.from, start)
  tone.frequency.exponential_ramp_to_value_at_time(note.to, end)
  loudness = GainNode(context)
  loudness.gain.set_value_at_time(0.0, start)
  loudness.gain.linear_ramp_to_value_at_time(note.volume, start + 0.005)
  loudness.gain.exponential_ramp_to_value_at_time(0.001, end)
  tone.connect(loudness)
  loudness.connect(context.destination)
  tone.start(start)
  tone.stop(end)
}
