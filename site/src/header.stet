// The title, and the buttons beside it.
import icons { Icon }
import ./coins { money }
import ./help { Help }
import ./navigation
import ./play
import ./shift { ShiftNumber }
import ./sound
import ./start_over

pub view Header() {
  var shows_help = false
  live reserve = play.current.game.books.reserve

  <header>
    <h1>"The Exact Change Pusher"</h1>
    <b class="phone-reserve" class.dollars={@reserve >= 100}>"Reserve {money(@reserve)}"</b>
    <ShiftButton step={-1} label="Previous shift"><Icon name={icons.chevron_left}/></ShiftButton>
    <b id="shift">"Shift {play.current.number}"</b>
    <ShiftButton step={1} label="Next shift"><Icon name={icons.chevron_right}/></ShiftButton>
    <button
      class="ghost icon"
      aria-label="Start over"
      data-tip="Start over"
      on.click={start_over.request()}
    >
      <Icon name={icons.rotate_ccw}/>
    </button>
    <button
      class="ghost icon"
      aria-label="How to play"
      data-tip="How to play"
      on.click={@shows_help = true}
    >
      <Icon name={icons.circle_question_mark}/>
    </button>
    <button
      class="ghost icon"
      aria-label="Sound"
      data-tip="Sound"
      aria-pressed={sound.is_on}
      on.click={sound.toggle()}
    >
      <Icon name={if sound.is_on { icons.volume_2 } else { icons.volume_x }}/>
    </button>
  </header>
  if @shows_help { <Help on.close={@shows_help = false}/> }
}

view ShiftButton(step: Int, label: Str, children: view()) {
  live target = ShiftNumber.of(play.current.number + step)

  <button
    class="ghost icon"
    aria-label={label}
    data-tip={label}
    disabled={@target is none}
    on.click={if @target is some(number) { navigation.go_to(number) }}
  >
    children()
  </button>
}
