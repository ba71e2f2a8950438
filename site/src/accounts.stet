// The reserve, the orders so far, and where every cent is.
import ./books { Outcome, Receipt }
import ./coins { money, worth }
import ./customers
import ./game { Game, customer_count }
import ./play
import ./shift { opening_reserve }

const fullest_reserve = opening_reserve + customer_count * (books.usual_tip + books.usual_bonus)

pub view Accounts() {
  <div class="accounts">
    <Reserve cents={play.current.game.books.reserve}/>
    <Queue/>
    <Audit/>
  </div>
}

view Reserve(cents: Int) {
  <section class="reserve" class.low={cents < 10}>
    <h2>"Your reserve"</h2>
    <strong id="reserve">{money(cents)}</strong>
    <div class="gauge"><div style.width="{100 * cents / fullest_reserve}%"></div></div>
  </section>
}

view Queue() {
  <section>
    <h2>"The queue"</h2>
    <ol id="queue">
      for place in 0..customer_count {
        <li class.current={place == play.current.game.customer()}>
          <span>{customers.in_queue(play.current.number, place).title}</span>
          if play.current.game.receipts.get(place) is some(receipt) {
            <b class={class_of(receipt.outcome())}>{caption(receipt)}</b>
          }
        </li>
      }
    </ol>
  </section>
}

table class_of(outcome: Outcome) -> Literal {
  :star_in_par or :star    => "exact"
  :exact_with_help         => "helped"
  :over or :over_with_help => ""
}

fn caption(receipt: Receipt) -> Text {
  match receipt.outcome() {
    :star_in_par => "{money(receipt.owed)} in par"
    :star => "{money(receipt.owed)} exactly"
    :exact_with_help => "{money(receipt.owed)} with help"
    :over => "{money(receipt.excess())} over"
    :over_with_help => "{money(receipt.excess())} over with help"
  }
}

// The total is added up afresh from the rows, so the player can watch it stay the same.
view Audit() {
  live rows = holdings(play.current.game)

  <section>
    <h2>"Every cent"</h2>
    <dl id="audit">
      for (place, cents) in @rows key place { <div><dt>{place}</dt><dd>{money(cents)}</dd></div> }
      <div class="total"><dt>"Total"</dt><dd>{money(@rows.sum(row => row.1))}</dd></div>
    </dl>
  </section>
}

fn holdings(state: Game) -> List<(Text, Int)> {
  [
    ("Shelf", state.shelf.cents()),
    ("Coins to drop", worth(state.books.stock)),
    ("Fallen, not yet paid", worth(state.books.change)),
    ("Paid to customers", state.books.paid_out),
    ("The house", state.books.house),
    ("Reserve", state.books.reserve),
  ]
}
