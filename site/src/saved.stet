// What the browser remembers. Only moves are saved, and never money, so whatever is read back has
// to be played again by the rules.
import json { Json }
import router
import storage
import ./shift { Move, Shift, ShiftNumber }

data Progress { number: ShiftNumber = 1, moves: List<Move> = [] }
Progress is Json

// For each shift, the most customers that have been paid exactly.
data Bests { exact: Map<Int, Int> = Map() }
Bests is Json

live progress = storage.slot("progress", Progress {})
live bests = storage.slot("bests", Bests {})

// The shift that the address names, or else the one that was played last.
pub fn resume() -> Shift {
  last = @progress.value
  number = number_in_address() else last.number
  if number == last.number { shift.replay(number, last.moves) } else { Shift(number) }
}

fn number_in_address() -> ShiftNumber? { ShiftNumber.of(try router.query("shift")?.to_int()) }

pub fn keep(played: Shift) {
  @progress.set(Progress { number: played.number, moves: played.moves })
}

pub fn best(number: Int) -> Int? { @bests.value.exact.get(number) }

pub fn keep_best(number: Int, exact: Int) {
  @bests.change(it => it.exact[number] = max(exact, it.exact.get(number) else 0))
}
