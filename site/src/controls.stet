// The buttons below the machine, and the keys that do the same jobs.
import widgets/shortcuts { Command }
import ./chute
import ./coins { Coin }
import ./play

pub type Control = nudge(Int) | choose(Coin) | drop_coin | peek | second_chance | show_me

// As a constant, this would keep the prover from proving app.stet's claim about starting over.
pub live commands: List<Command<Control>> = [
  Command { id: :nudge(-1), label: "Move the chute left", keys: "left" },
  Command { id: :nudge(1), label: "Move the chute right", keys: "right" },
  Command { id: :drop_coin, label: "Drop", keys: "down" },
  Command { id: :peek, label: "Peek", keys: "p" },
  Command { id: :second_chance, label: "Again", keys: "a" },
  Command { id: :show_me, label: "Show me", keys: "s" },
  Command { id: :choose(:penny), label: "Penny", keys: "1" },
  Command { id: :choose(:nickel), label: "Nickel", keys: "2" },
  Command { id: :choose(:dime), label: "Dime", keys: "3" },
  Command { id: :choose(:quarter), label: "Quarter", keys: "4" },
  Command { id: :choose(:half), label: "Half", keys: "5" },
]

pub fn run(control: Control, is_repeat: Bool) {
  match control {
    :nudge(notches) => chute.nudge(notches)
    :choose(coin) => chute.choose(coin)
    :peek => play.peek()
    // A key that's held down mustn't empty the stock, or spend help that can't be had back.
    :drop_coin => if not is_repeat { chute.drop_coin() }
    :second_chance => if not is_repeat { play.take_second_chance() }
    :show_me => if not is_repeat { play.call_attendant() }
  }
}

pub view Controls() {
  <div class="controls">
    <div class="stock" role="group" aria-label="Coin to drop">
      for coin in Coin.all { <CoinButton coin={coin}/> }
    </div>
    <div class="moves">
      <button
        class="again"
        disabled={not play.current.allows(:second_chance)}
        on.click={play.take_second_chance()}
      >
        "Again ×{play.current.chances_left()}"
      </button>
      <button
        class="show-me"
        disabled={not play.current.allows(:show_me)}
        on.click={play.call_attendant()}
      >
        "Show me"
      </button>
      <button
        class="peek"
        aria-label="Peek, {play.current.peeks_left()} left"
        disabled={not play.current.allows(:peek)}
        on.click={play.peek()}
      >
        "Peek ×{play.current.peeks_left()}"
      </button>
      <button class="primary drop" disabled={not play.is_aiming} on.click={chute.drop_coin()}>
        "Drop"
      </button>
    </div>
  </div>
}

view CoinButton(coin: Coin) {
  live left = play.current.game.books.stock.count(other => other == coin)

  <button
    class="plain"
    aria-label="{coin.label}, {@left} left"
    aria-pressed={chute.coin == coin}
    disabled={@left == 0}
    on.click={chute.choose(coin)}
  >
    <span class="coin {coin.name}" style.width="{coin.radius + 7.0}px">"{coin.cents}"</span>
    <small>"×{@left}"</small>
  </button>
}
