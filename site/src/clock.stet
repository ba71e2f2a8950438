// What happens as time passes: the shelf moves, the attendant drops coins, and customers leave.
import ./change_tray
import ./play
import ./shelf { tick_ms }
import ./sound

// The attendant holds each coin in the chute this long, for the player to study its aim.
const lesson = 1s

// A customer stays this long to count their change.
const farewell = 2200ms

task run_machine {
  var last_frame = await Window.next_frame(), unspent = 0.0
  loop {
    now = await Window.next_frame()

    // A hidden tab gets no frames, so a long gap counts as a short one.
    unspent += min(now - last_frame, 250.0)
    last_frame = now
    while unspent >= tick_ms {
      unspent -= tick_ms
      tick()
    }
  }
}

fn tick() {
  if play.phase == :pushing {
    for piece in play.tick() { change_tray.add(piece) }
    if play.current.game.receipt() is some(receipt) { sound.jingle(receipt.is_exact()) }
  }

  change_tray.tick()
}

task attend {
  run while play.current.waiting_drop() is some((coin, _))

  await sleep(lesson)
  sound.drop_coin(coin)
  play.attend()
}

task see_customer_off {
  run while play.phase == :settled

  await sleep(farewell)
  play.call_next()
}
