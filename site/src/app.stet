import widgets/dialog
import widgets/shortcuts
import widgets/toasts
import widgets/tooltips
import ./accounts { Accounts }
import ./clock  // Nothing here names it, but importing it starts its tasks.
import ./controls { Controls }
import ./counter { Counter }
import ./header { Header }
import ./help { Legend }
import ./machine { Machine }
import ./play
import ./saved
import ./shift
import ./sound
import ./start_over
import ./summary { Summary }

// Every control makes its move through `make_move`, which then saves it.
claim never uses shift.Shift.play except [play.make_move, shift.replay]

// Nothing else is stored but the latest shift, the best results and the sound's switch.
claim never uses Storage.set except [
  saved.save_game,
  saved.clear_save,
  saved.make_latest,
  saved.save_best,
  sound.toggle,
]

// Only a move writes over a saved game, and only starting over throws one away.
claim never uses saved.save_game except [play.make_move]
claim never uses saved.clear_save except [saved.forget_game]
claim never uses saved.forget_game except [start_over.request]

// A game that's under way, or that a second chance could reopen, is only thrown away after a yes
// to a question about that very game, which names its shift.
claim before saved.forget_game(played) {
  played.moves.is_empty()
    or (played.game.phase is :over(_) and not played.allows(:second_chance))
    or (dialog.confirm(title: "Give up shift {played.number}?") returned true
      and any start_over.confirm_giving_up(asked) returned true { identical(asked, played) })
}

view Page() {
  var listener = shortcuts.Listener()

  <main
    class="dark"
    on.keydown={
      if @listener.press(event, controls.commands) is some(control) {
        controls.run(control, event.repeat)
      }
    }
  >
    <Header/>
    <Counter/>
    <div class="machine">
      <Machine/>
      <Controls/>
      if play.phase is :over(ending) { <Summary ending={ending}/> }
    </div>
    <Legend/>
    <Accounts/>
    <toasts.ToastList/>
    <tooltips.Tooltips/>
    <dialog.ConfirmDialog/>
  </main>
}
