// The loom plays its pattern as a tune, and the flight has a few noises. It's off until asked for.
import browser
import ./rules/flight
import ./rules/logbook { Step }
import ./rules/pattern { Weft, frame_count }
import ./trial
import ./workshop

// Each frame has a note of one pentatonic scale, so any pattern is in tune.
const scale: [F64; frame_count] = [293.7, 349.2, 392.0, 440.0, 523.3, 587.3]

pub var is_on = false

// A browser allows sound only after a click, so this is made when the sound is turned on.
var audio: AudioContext? = none

pub fn toggle() {
  @is_on = not @is_on
  if @audio is none and window.supports("AudioContext") { @audio = AudioContext() }
}

task play_loom {
  run while @is_on and trial.is_playing
  restart on trial.shuttle_row

  row = trial.shuttle_row else return
  play(notes_of_row(workshop.pattern.weft(row)))
}

task play_flight {
  run while @is_on and trial.is_playing

  loop {
    heard = trial.step
    await until trial.step != heard
    if trial.on_screen is some(flown) { play(notes_of_step(flown.flight.log.steps[trial.step])) }
  }
}

// A note slides from one pitch to another, in hertz. Its `start` and `length` are in seconds.
data Note { from: F64, to: F64, start: F64 = 0.0, length: F64, volume: F64 = 0.1 }

fn notes_of_row(weft: Weft) -> List<Note> {
  var notes = List<Note>()
  for frame, pitch in scale {
    if weft.raises[frame] {
      notes.push(Note { from: pitch, to: pitch, length: 0.16, volume: 0.04 })
    }
  }

  notes
}

fn notes_of_step(step: Step) -> List<Note> {
  match step.event {
    :snagged(_) => [Note { from: 700.0, to: 1100.0, length: 0.12 }]
    :unraveled(_) => [Note { from: 900.0, to: 180.0, length: 0.35 }]
    :fell(_, _) => run_of([440.0, 392.0, 349.2, 293.7, 220.0], 0.3)
    :passed(:home) => run_of([293.7, 370.0, 440.0, 587.3], 0.12)
    :passed(_) if flight.picks_star(step) => run_of([880.0, 1174.7, 1760.0], 0.08)
    :passed(_) | :woven => []
  }
}

fn run_of(pitches: [F64], gap: F64) -> List<Note> {
  List.filled_by(pitches.size, i => Note {
    from: pitches[i],
    to: pitches[i],
    start: F64(i) * gap,
    length: 0.6,
  })
}

fn play(notes: [Note]) {
  context = @audio else return
  for note in notes {
    start = context.current_time + note.start
    end = start + note.length
    (tone, volume) = (OscillatorNode(context, type: :triangle), GainNode(context))
    tone.frequency.set_value_at_time(note.from, start)
    tone.frequency.exponential_ramp_to_value_at_time(note.to, end)
    volume.gain.set_value_at_time(note.volume, start)
    volume.gain.exponential_ramp_to_value_at_time(0.001, end)
    tone.connect(volume)
    volume.connect(context.destination)
    tone.start(start)
    tone.stop(end)
  }
}
