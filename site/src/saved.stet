// What the browser remembers. Only moves are saved, and never money, so whatever is read back has
// to be played again by the rules.
import json { Json }
import router
import storage
import ./shift { Move, Shift, ShiftNumber }

data Progress { number: ShiftNumber = 1, moves: List<Move> = [] }
Progress is Json

fn Progress.of(played: Shift) -> Progress {
  Progress { number: played.number, moves: played.moves }
}

// A link or another tab can leave the save holding a different game from the one that's `left`.
fn Progress.move_on(edit self, left: Progress, next: ShiftNumber) {
  // Saved moves are thrown away just when they're the very game that the player is leaving.
  claim if old self == left or (old @moves).is_empty() {
    @number == next and @moves.is_empty()
  } else {
    identical(self, old self)
  }

  if self == left or @moves.is_empty() { self = Progress { number: next } }
}

// For each shift, the most customers that have been paid exactly.
data Bests { exact: Map<Int, Int> = Map() }
Bests is Json

fn Bests.record(edit self, number: Int, exact: Size) {
  // A shift's best is the better of its old best and this result, and no other shift's changes.
  claim @exact.get(number) == max(exact, (old @exact).get(number) else exact)
  claim every other: Int {
    other == number or @exact.get(other) == (old @exact).get(other)
  }

  @exact[number] = max(exact, @exact.get(number) else 0)
}

live progress = storage.slot("progress", Progress {})
live bests = storage.slot("bests", Bests {})

// The shift that the address names, or else the one that was played last.
pub fn resume() -> Shift { open(number_in_address() else @progress.value.number) }

// That shift as it was left, if it's the one that's saved, and otherwise from its start.
pub fn open(number: ShiftNumber) -> Shift {
  last = @progress.value
  if number == last.number { shift.replay(number, last.moves) } else { Shift(number) }
}

fn number_in_address() -> ShiftNumber? { ShiftNumber.of(try router.query("shift")?.to_int()) }

pub fn keep(played: Shift) { @progress.set(Progress.of(played)) }

pub fn leave(played: Shift, next: ShiftNumber) {
  left = Progress.of(played)
  @progress.change(it => it.move_on(left, next))
}

pub fn best(number: Int) -> Int? { @bests.value.exact.get(number) }

pub fn keep_best(number: Int, exact: Size) { @bests.change(it => it.record(number, exact)) }
