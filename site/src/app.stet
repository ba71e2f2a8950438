import widgets/shortcuts
import ./accounts { Accounts }
import ./controls { Controls }
import ./counter { Counter }
import ./machine { Machine }

view Page() {
  var listener = shortcuts.Listener()

  <main
    class="dark"
    on.keydown={
      if @listener.press(event, controls.commands) is some(control) {
        controls.run(control, event.repeat)
      }
    }
  >
    <header><h1>"The Exact Change Pusher"</h1></header>
    <Counter/>
    <div class="machine">
      <Machine/>
      <Controls/>
    </div>
    <Accounts/>
  </main>
}
