// How a shift went, shown over the machine once it has ended.
import ./coins { money }
import ./game { Ending, customer_count }
import ./navigation
import ./play
import ./results
import ./shift { ShiftNumber }
import ./start_over

table headline(ending: Ending, is_perfect: Bool) -> Str {
  :all_served     | true  => "A perfect shift!"
  :all_served     | false => "Everyone is served"
  :reserve_broken | _     => "Your reserve is gone"
  :out_of_coins   | _     => "You're out of coins"
}

pub view Summary(ending: Ending) {
  live number = play.current.number
  live exact = play.current.game.stars()
  live in_par = play.current.game.in_par_count()
  live chances = play.current.chances_used()
  live shown = play.current.game.helped_count()

  <section class="summary" aria-label="End of the shift">
    <h2>{headline(ending, @exact == customer_count and @chances == 0)}</h2>
    <div class="stars" aria-hidden="true">
      for place in 0..customer_count {
        <span class.won={play.current.game.receipts.get(place)?.has_star() == true}>"★"</span>
      }
    </div>
    <div>
      <p>
        "{@exact} of {customer_count} paid exactly, with {money(play.current.game.books.reserve)} in reserve."
      </p>
      if @in_par > 0 { <p>"{@in_par} paid in par."</p> }
      if @chances > 0 {
        <p>"{@chances.with_noun("second chance", "second chances")} used."</p>
      }
      if @shown > 0 { <p>"{@shown.with_noun("customer", "customers")} shown."</p> }
      if results.best is some(best) and best > @exact {
        <p>"Your best on this shift is {best}."</p>
      }
    </div>
    <div class="row">
      if play.current.allows(:second_chance) {
        <button on.click={play.take_second_chance()}>"Second chance"</button>
      }
      // If this took the focus from an arrow, the next Enter could throw the game away.
      <button autofocus={not play.is_browsing} on.click={start_over.request()}>
        "Try it again"
      </button>
      if ShiftNumber.of(@number + 1) is some(next) {
        <button class="primary" on.click={navigation.go_to(next)}>"On to shift {next}"</button>
      }
    </div>
  </section>
}
