// Going from shift to shift, and the page's own coming and going.
import browser
import ./play
import ./saved
import ./shift { ShiftNumber }
import ./start_over

// Every move has been saved already, so leaving a shift gives nothing up.
pub fn go_to(number: ShiftNumber) {
  play.browse_to(saved.open(number))
  saved.make_latest(number)
}

// Back and Forward may revive this page without loading it, after its shift has been played on.
task follow_history {
  window.on_pagehide(_ => start_over.decline())
  window.on_pageshow(event => if event.persisted { play.show(saved.resume()) })

  // A listener only lasts as long as the task that added it, so this task never ends.
  await until false
}
