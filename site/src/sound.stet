// Small synthesized noises for each thing that happens, and the switch that turns them off.
import storage
import ./rules/market { Market, Move, Refusal }
import ./speaker { Note, Speaker }

live muted_slot = storage.slot("sideways.muted", false)
pub live is_muted = @muted_slot.value

pub fn toggle() { @muted_slot.set(not @is_muted) }

pub fn moved(before: Market, move: Move, after: Market) {
  match move {
    :scuttle(distance) => for step in 0..distance.abs() + 2 {
      pitch = if step % 2 == 0 { 1500.0 } else { 1900.0 }
      play(Note { from: pitch, to: 700.0, length: 0.03, delay: 0.06 * F64(step), volume: 0.05 })
    }
    :twist(_) => {
      pitch = if after.crab == before.crab { 180.0 } else { 300.0 }
      play(Note { from: pitch, to: pitch * 2.0, length: 0.35 })
      play(Note { from: 200.0, to: 90.0, length: 0.1, delay: 0.38, volume: 0.2 })
    }
    :hook(_) => {
      pitches = if after.hooks.size > before.hooks.size {
        [1320.0, 1980.0]
      } else {
        [1980.0, 1320.0]
      }

      play_run(pitches, delay: 0.0, length: 0.12)
    }
  }

  if after.sardines != before.sardines {
    play(Note { from: 520.0, to: 130.0, length: 0.2, delay: 0.2, volume: 0.25 })
  }

  if after.is_escaped() {
    play_run([523.25, 659.25, 783.99, 1046.5], delay: 0.6, length: 0.7)
  }
}

pub fn refused(reason: Refusal) {
  if reason is not :in_the_open(_) {
    return play(Note { from: 150.0, to: 70.0, length: 0.16, volume: 0.25 })
  }

  // This is the gull's cry.
  for delay in [0.15, 0.4, 0.58] {
    play(Note { from: 1900.0, to: 1050.0, length: 0.22, delay, volume: 0.07 })
  }
}

fn play_run(pitches: [F64], delay: F64 = 0.0, length: F64 = 0.1) {
  for i, pitch in pitches {
    play(Note { from: pitch, to: pitch, length, delay: delay + 0.09 * F64(i) })
  }
}

fn play(note: Note) {
  if @is_muted { return }
  Speaker.play(note)
}
