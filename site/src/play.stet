// The shift that's being played, and what the player can do in it.
import ./coins { Coin }
import ./saved
import ./shelf { landed_tick }
import ./shift { Move, Shift }
import ./sound
import ./tray { Tray }

// The shelf moves in fixed ticks, so a drop has the same result at any frame rate.
const tick_ms = 1000.0 / 60.0

// A customer stays this long to count their change.
const farewell = 2200ms

// The attendant holds each coin in the chute this long, for the player to study its aim.
const lesson = 1s

pub var current = saved.resume()
pub var change_tray = Tray.holding(@current.game.books.change)

// Whether the player has come to this shift by a button, and made no move since.
pub var is_browsing = false

pub live phase = @current.game.phase
pub live is_aiming = @phase == :aiming and not @current.is_attended()

pub fn show(take arrived: Shift) {
  @current = arrived
  @change_tray = Tray.holding(@current.game.books.change)
}

pub fn browse_to(take arrived: Shift) {
  show(arrived)
  @is_browsing = true
}

pub fn make_move(move: Move) {
  claim after Shift.play(_, _) returned true { saved.save_game called }

  if not @current.play(move) { return }
  @is_browsing = false
  saved.save_game(@current)
  saved.make_latest(@current.number)
  match move {
    :drop_coin(dropped, _) => sound_drop(dropped)
    :peek => {}
    :second_chance => @change_tray = Tray {}
    :show_me => sound.wake()
  }
}

fn sound_drop(dropped: Coin) {
  sound.wake()
  sound.clink(dropped, delay: F64(landed_tick) * tick_ms / 1000.0)
}

pub fn peek() { make_move(:peek) }

pub fn take_second_chance() { make_move(:second_chance) }

pub fn call_attendant() { make_move(:show_me) }

fn tick() {
  if @phase == :pushing {
    for piece in @current.tick() { @change_tray.add(piece) }
    if @current.game.receipt() is some(receipt) { sound.jingle(receipt.is_exact()) }
  }

  for landed in @change_tray.tick() { sound.clink(landed) }
}

task run_machine {
  var last_frame = await Window.next_frame(), unspent = 0.0
  loop {
    now = await Window.next_frame()

    // A hidden tab gets no frames, so a long gap counts as a short one.
    unspent += min(now - last_frame, 250.0)
    last_frame = now
    while unspent >= tick_ms {
      unspent -= tick_ms
      tick()
    }
  }
}

task attend {
  run while @current.waiting_drop() is some((coin, _))

  await sleep(lesson)
  sound_drop(coin)
  @current.attend()
}

task see_customer_off {
  run while @phase == :settled

  await sleep(farewell)
  @change_tray = Tray {}
  @current.call_next()
}
