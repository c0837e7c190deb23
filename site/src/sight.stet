// How well the shown portion can still be seen. It stays for as long as the learner only looks, and
// starts to fade when they make a choice.
import json { Json }
import storage
import ./game

pub table Pace | label: Str | time: Duration {
  slowly       | "Slowly"   | 40s
  quickly      | "Quickly"  | 10s
  at_once      | "At once"  | 1s
}

Pace is Json

live saved_pace = storage.slot("kolam.pace", Pace.slowly)
pub live pace = @saved_pace.value

pub live current = game.round.sight

// A fade keeps the pace that it began with, whatever is chosen meanwhile in this tab or another.
pub var fade_pace = Pace.slowly
pub live has_pace_waiting = @current == :fading and @fade_pace != @pace

// Each fade is drawn afresh, so that none takes up where the last one left off.
pub var fades_begun = 0

task fade {
  run while @current == :fading

  @fades_begun += 1
  @fade_pace = @pace
  await sleep(@fade_pace.time)
  game.end_fade()
}

pub fn set_pace(pace: Pace) { @saved_pace.set(pace) }
