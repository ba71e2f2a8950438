// "Start over" and "Try it again", and the question that they ask before a game is thrown away.
import widgets/dialog
import ./play
import ./saved
import ./shift { Shift }

pub action request() {
  skip if running

  // The answer is about this game, whatever is showing by the time that it comes.
  given_up = copy play.current
  if given_up.can_go_on() and not await confirm_giving_up(given_up) { return }
  saved.forget_game(given_up)
  play.show(Shift(given_up.number))
  saved.make_latest(given_up.number)
}

// Stopping the action takes its question away.
pub fn decline() { request.stop() }

fn confirm_giving_up(played: Shift) -> Bool {
  await dialog.confirm(
    "Give up shift {played.number}?",
    detail: "The shelf and your reserve will start afresh.",
    accept: "Give it up",
    decline: "Keep playing",
  )
}
