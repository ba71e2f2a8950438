// What the browser remembers. Only moves are saved, and never money, so whatever is read back has
// to be played again by the rules.
import json { Json }
import router
import storage
import widgets/toasts
import ./shift { Move, Shift, ShiftNumber, replay }

data Progress { number: ShiftNumber = 1, moves: List<Move> = [], pre_bonus_moves: Size? = none }

Progress is Json {
  is_saved = true
  pre_bonus_moves as "older_moves"
}

// A save from before there were bonuses has no such count, since all of its moves are from then.
fn Progress.pre_bonus_count(self) -> Size { @pre_bonus_moves else @moves.size }

fn Progress.of(played: Shift) -> Progress {
  Progress { number: played.number, moves: played.moves, pre_bonus_moves: played.pre_bonus_moves }
}

// Whether this is the very list of moves that the game would save.
fn Progress.lists(self, played: Shift) -> Bool {
  @moves == played.moves and @pre_bonus_count() == played.pre_bonus_moves
}

// A replay skips any move that the rules refuse, so a save may list more moves than its game has.
fn Progress.opens_as(self, played: Shift) -> Bool {
  spec count = @pre_bonus_moves else @moves.size
  spec opened = replay(played.number, @moves, pre_bonus_moves: count)
  claim result
    == ((@moves == played.moves and count == played.pre_bonus_moves)
      or (opened.moves == played.moves and opened.pre_bonus_moves == played.pre_bonus_moves))

  // A replay can take most of a second, and a save that this tab wrote needs none.
  if @lists(played) { return true }
  Progress.of(replay(played.number, @moves, pre_bonus_moves: @pre_bonus_count())).lists(played)
}

// For each shift, the most customers that have been paid exactly.
data Bests { exact: Map<Int, Int> = Map() }
Bests is Json

fn Bests.record(edit self, number: Int, exact: Size) {
  // A shift's best is the better of its old best and this result, and no other shift's changes.
  claim @exact.get(number) == max(exact, (old @exact).get(number) else exact)
  claim every other: Int {
    other == number or @exact.get(other) == (old @exact).get(other)
  }

  @exact[number] = max(exact, @exact.get(number) else 0)
}

live bests = storage.slot("bests", Bests {})
live latest = storage.slot<ShiftNumber?>("latest", none, shows_notice: false)

// The page once kept a single game, under this key. It stands in until that shift is saved again.
const single_key = "progress"
live single_save = storage.slot(single_key, Progress {})

// A game that the browser has refused to store, and the save that it should have replaced.
data Unsaved { progress: Progress, outdated: Progress }

// These last until the page is closed.
var unsaved = Map<Int, Unsaved>()

// A browser has no lock on its storage, so tabs that shared a key could undo each other's saves.
fn key_of(number: ShiftNumber) -> Text { "progress/{number}" }

pub proof fn shifts_share_no_key(one: ShiftNumber, other: ShiftNumber) {
  claim (key_of(one) == key_of(other)) == (one == other)
}

fn read_save(number: ShiftNumber) -> Progress {
  if Storage.get(:local, key_of(number)) is some(text) {
    return json.try_decode<Progress>(text) else Progress { number }
  }

  if @single_save.value.number == number { @single_save.value } else { Progress { number } }
}

// Returns false if the browser refuses.
fn try_storing(progress: Progress) -> Bool {
  Storage.set(:local, key_of(progress.number), json.encode(progress))
}

// The shift that the address names, or else the one that was last moved in or reached by a button.
pub fn resume() -> Shift {
  open(number_in_address() else @latest.value else @single_save.value.number)
}

// That shift as it was left, or from its start if it has never been played.
pub fn open(number: ShiftNumber) -> Shift {
  // No move that's made from now on counts as one from before bonuses.
  claim result.pre_bonus_moves <= result.moves.size or result.moves.is_empty()

  found = @unsaved.get(number)?.progress else read_save(number)
  replay(number, found.moves, pre_bonus_moves: found.pre_bonus_count())
}

fn number_in_address() -> ShiftNumber? { ShiftNumber.of(try router.query("shift")?.to_int()) }

// The address names it too, so that a reload stays on this shift whatever other tabs have done.
pub fn make_latest(number: ShiftNumber) {
  @latest.set(number)
  if number_in_address() != number { router.replace("?shift={number}") }
}

// If the browser won't store the game, the player is told, and it's held in `unsaved`.
pub fn save_game(played: Shift) {
  claim before try_storing(progress) {
    progress.number == played.number
      and progress.moves == played.moves
      and progress.pre_bonus_moves == played.pre_bonus_moves
  }

  claim try_storing called
  claim before Storage.set(_, key, _) { key == key_of(played.number) }

  progress = Progress.of(played)
  if try_storing(progress) {
    _ = @unsaved.swap_remove(played.number)
    return
  }

  if not @unsaved.has(played.number) {
    toasts.show("Your changes couldn't be saved on this device.", kind: :error, duration: 0s)
  }

  @unsaved[played.number] = Unsaved { progress, outdated: read_save(played.number) }
}

// Clears the shift's save, unless it's a different game that another tab has saved.
pub fn forget_game(played: Shift) {
  claim before clear_save(number) {
    number == played.number
      and last read_save(number) returned found
      and (found.opens_as(played) or (old @unsaved).get(number)?.outdated == found)
  }

  // No save is left that would open as this game again.
  claim read_save(played.number) called
  claim after read_save(_) returned found { not found.opens_as(played) or clear_save called }

  outdated = @unsaved.swap_remove(played.number)?.outdated
  stored = read_save(played.number)
  if outdated == stored or stored.opens_as(played) { clear_save(played.number) }
}

// Leaves the shift with a fresh game, whatever was saved for it.
fn clear_save(number: ShiftNumber) {
  claim before Storage.set(_, key, _) {
    key == key_of(number) or (key == "progress" and @single_save.value.number == number)
  }

  claim before try_storing(fresh) { fresh.moves.is_empty() and fresh.pre_bonus_count() == 0 }

  if try_storing(Progress { number, pre_bonus_moves: 0 }) { return }

  // Removing a save takes no room, so it works when the browser won't store a fresh game over it.
  _ = Storage.set(:local, key_of(number), none)

  // A slot can only write a value, so the single save is removed by its key. The slot hears of it.
  if @single_save.value.number == number { _ = Storage.set(:local, single_key, none) }
}

pub fn best(number: Int) -> Int? { @bests.value.exact.get(number) }

pub fn save_best(number: Int, exact: Size) { @bests.change(it => it.record(number, exact)) }
