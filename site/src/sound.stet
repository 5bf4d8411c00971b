// The game's sounds. Each is a few notes that slide from one pitch to another.
import browser
import storage
import ./rules/cues { Cue }

live saved_is_on = storage.slot("sound", true)
pub live is_on = @saved_is_on.value

pub fn toggle() { @saved_is_on.set(not @is_on) }

// A browser allows sound only after a click or a key press, so this is made for the first putt.
var audio: AudioContext? = none

data Note { from: F64, to: F64, seconds: F64, volume: F64, delay: F64 = 0.0 }

fn notes(cue: Cue) -> List<Note> {
  match cue {
    :strike => [Note { from: 900.0, to: 320.0, seconds: 0.06, volume: 0.35 }]
    :bounce => [Note { from: 380.0, to: 170.0, seconds: 0.08, volume: 0.3 }]
    :crunch =>
      repeated(Note { from: 1500.0, to: 700.0, seconds: 0.02, volume: 0.08 }, 7, 0.045, 0.97)
    :wobble => repeated(Note { from: 190.0, to: 290.0, seconds: 0.12, volume: 0.12 }, 3, 0.1, 0.92)
    :squelch => [Note { from: 280.0, to: 110.0, seconds: 0.3, volume: 0.2 }]
    :gulp => repeated(Note { from: 150.0, to: 420.0, seconds: 0.14, volume: 0.28 }, 3, 0.18, 0.8)
    :splash => repeated(Note { from: 260.0, to: 1100.0, seconds: 0.08, volume: 0.2 }, 4, 0.06, 1.15)
    :drop => repeated(Note { from: 523.25, to: 523.25, seconds: 0.45, volume: 0.16 }, 3, 0.1, 1.335)
  }
}

// Each repeat has the pitch of the one before, times `rise`.
fn repeated(note: Note, count: Size, gap: F64, rise: F64) -> List<Note> {
  List.filled_by(count, i => {
    Note { ..note, from: note.from * rise.powi(i), to: note.to * rise.powi(i), delay: gap * F64(i) }
  })
}

pub fn play(cue: Cue) {
  if not @is_on { return }
  if @audio is none and window.supports("AudioContext") { @audio = AudioContext() }
  context = @audio else return
  for note in notes(cue) { play_note(context, note) }
}

fn play_note(context: AudioContext, note: Note) {
  start = context.current_time + note.delay
  tone = OscillatorNode(context, type: :triangle)
  tone.frequency.set_value_at_time(note.from, start)
  tone.frequency.exponential_ramp_to_value_at_time(note.to, start + note.seconds)
  volume = GainNode(context)
  volume.gain.set_value_at_time(note.volume, start)
  volume.gain.exponential_ramp_to_value_at_time(0.001, start + note.seconds)
  tone.connect(volume)
  volume.connect(context.destination)
  tone.start(start)
  tone.stop(start + note.seconds)
}
