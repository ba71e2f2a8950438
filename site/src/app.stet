import widgets/dialog
import widgets/shortcuts
import widgets/tooltips
import ./accounts { Accounts }
import ./controls { Controls }
import ./counter { Counter }
import ./header { Header }
import ./help { Legend }
import ./machine { Machine }
import ./play
import ./saved
import ./shift
import ./summary { Summary }

// Every control makes its move through `make_move`, which then saves it.
claim never uses shift.Shift.play except [play.make_move, shift.replay]

// `keep` writes over whatever is saved, so only a move may call it.
claim never uses saved.keep except [play.make_move]

view Page() {
  var listener = shortcuts.Listener()

  <main
    class="dark"
    on.keydown={
      if @listener.press(event, controls.commands) is some(control) {
        controls.run(control, event.repeat)
      }
    }
  >
    <Header/>
    <Counter/>
    <div class="machine">
      <Machine/>
      <Controls/>
      if play.phase is :over(ending) { <Summary ending={ending}/> }
    </div>
    <Legend/>
    <Accounts/>
    <tooltips.Tooltips/>
    <dialog.ConfirmDialog/>
  </main>
}
