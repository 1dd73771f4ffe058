// The page's only way to make a noise. It's a port, so that a test can listen.
import browser

// A note slides from one pitch to another as it fades. Its times are in seconds.
pub data Note { from: F64, to: F64, length: F64, delay: F64 = 0.0, volume: F64 = 0.12 }

pub port Speaker {
  play(note: Note)
}

// A browser allows sound only after a click or a key press, so this is made for the first note.
var audio: AudioContext? = none

pub data WebAudio {}

pub WebAudio is Speaker {
  fn play(self, note: Note) {
    if speaker.audio is none and window.supports("AudioContext") { speaker.audio = AudioContext() }
    context = speaker.audio else return
    start = context.current_time + note.delay
    end = start + note.length

    tone = OscillatorNode(context, type: :triangle)
    tone.frequency.set_value_at_time(note.from, start)
    tone.frequency.exponential_ramp_to_value_at_time(note.to, end)
    loudness = GainNode(context)
    loudness.gain.set_value_at_time(note.volume, start)
    loudness.gain.exponential_ramp_to_value_at_time(0.001, end)
    tone.connect(loudness)
    loudness.connect(context.destination)
    tone.start(start)
    tone.stop(end)
  }
}
