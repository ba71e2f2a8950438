// The shift that's being played, and what the player can do in it.
import browser
import widgets/dialog
import ./coins { Coin }
import ./saved
import ./shelf { landed_tick }
import ./shift { Move, Shift, ShiftNumber }
import ./sound
import ./tray { Tray }

// The shelf moves in fixed ticks, so a drop has the same result at any frame rate.
const tick_ms = 1000.0 / 60.0

// A customer stays this long to count their change.
const farewell = 2200ms

// The attendant holds each coin in the chute this long, for the player to study its aim.
const lesson = 1s

pub var current = saved.resume()
pub var change_tray = Tray.holding(@current.game.books.change)

// Whether the player has come to this shift by a button, and made no move since.
pub var is_browsing = false

pub live phase = @current.game.phase
pub live is_aiming = @phase == :aiming and not @current.is_attended()

fn show(take arrived: Shift) {
  @current = arrived
  @change_tray = Tray.holding(@current.game.books.change)
}

// Every move has been saved already, so leaving a shift gives nothing up.
pub fn go_to(number: ShiftNumber) {
  show(saved.open(number))
  @is_browsing = true
  saved.make_latest(number)
}

pub action start_over() {
  skip if running

  // The answer is about this game, whatever is showing by the time that it comes.
  given_up = copy @current
  if given_up.can_go_on() and not await confirm_giving_up(given_up) { return }
  saved.forget_game(given_up)
  show(Shift(given_up.number))
  saved.make_latest(given_up.number)
}

fn confirm_giving_up(played: Shift) -> Bool {
  await dialog.confirm(
    "Give up shift {played.number}?",
    detail: "The shelf and your reserve will start afresh.",
    accept: "Give it up",
    decline: "Keep playing",
  )
}

pub fn make_move(move: Move) {
  claim after Shift.play(_, _) returned true { saved.save_game called }

  if not @current.play(move) { return }
  @is_browsing = false
  saved.save_game(@current)
  saved.make_latest(@current.number)
  match move {
    :drop_coin(dropped, _) => sound_drop(dropped)
    :peek => {}
    :second_chance => @change_tray = Tray {}
    :show_me => sound.wake()
  }
}

fn sound_drop(dropped: Coin) {
  sound.wake()
  sound.clink(dropped, delay: F64(landed_tick) * tick_ms / 1000.0)
}

pub fn peek() { make_move(:peek) }

pub fn take_second_chance() { make_move(:second_chance) }

pub fn call_attendant() { make_move(:show_me) }

fn tick() {
  if @phase == :pushing {
    for piece in @current.tick() { @change_tray.add(piece) }
    if @current.game.receipt() is some(receipt) { sound.jingle(receipt.is_exact()) }
  }

  for landed in @change_tray.tick() { sound.clink(landed) }
}

task run_machine {
  var last_frame = await Window.next_frame(), unspent = 0.0
  loop {
    now = await Window.next_frame()

    // A hidden tab gets no frames, so a long gap counts as a short one.
    unspent += min(now - last_frame, 250.0)
    last_frame = now
    while unspent >= tick_ms {
      unspent -= tick_ms
      tick()
    }
  }
}

// Back and Forward may revive this page without loading it, after its shift has been played on.
task resume_when_revived {
  window.on_pageshow(event => if event.persisted { show(saved.resume()) })
  await until false
}

// Stopping the action takes its question away.
task decline_when_left {
  window.on_pagehide(_ => start_over.stop())
  await until false
}

task attend {
  run while @current.waiting_drop() is some((coin, _))

  await sleep(lesson)
  sound_drop(coin)
  @current.attend()
}

task see_customer_off {
  run while @phase == :settled

  await sleep(farewell)
  @change_tray = Tray {}
  @current.call_next()
}

// A tab that ends another shift in the same moment may write over this result, so it's put back.
task record_result {
  run while @phase is :over(_)
  restart on @current.number, @current.game.stars(), saved.best(@current.number)

  saved.save_best(@current.number, @current.game.stars())
}
