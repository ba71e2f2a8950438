// What the browser remembers. Only moves are saved, and never money, so whatever is read back has
// to be played again by the rules.
import json { Json }
import router
import storage
import ./shift { Move, Shift, ShiftNumber }

data Progress { number: ShiftNumber = 1, moves: List<Move> = [] }
Progress is Json

// For each shift, the most customers that have been paid exactly.
data Bests { exact: Map<Int, Int> = Map() }
Bests is Json

fn Bests.record(edit self, number: Int, exact: Size) {
  // A shift's best is the better of its old best and this result, and no other shift's changes.
  claim @exact.get(number) == max(exact, (old @exact).get(number) else exact)
  claim every other: Int {
    other == number or @exact.get(other) == (old @exact).get(other)
  }

  @exact[number] = max(exact, @exact.get(number) else 0)
}

live progress = storage.slot("progress", Progress {})
live bests = storage.slot("bests", Bests {})

// The shift that the address names, or else the one that was played last.
pub fn resume() -> Shift {
  last = @progress.value
  number = number_in_address() else last.number
  if number == last.number { shift.replay(number, last.moves) } else { Shift(number) }
}

fn number_in_address() -> ShiftNumber? { ShiftNumber.of(try router.query("shift")?.to_int()) }

pub fn keep(played: Shift) {
  @progress.set(Progress { number: played.number, moves: played.moves })
}

pub fn best(number: Int) -> Int? { @bests.value.exact.get(number) }

pub fn keep_best(number: Int, exact: Size) { @bests.change(it => it.record(number, exact)) }
