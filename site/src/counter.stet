// The customer at the counter, and how their change is coming along.
import ./books { Receipt }
import ./coins { money, worth }
import ./customers { Mood, Portrait }
import ./game { customer_count }
import ./play

pub view Counter() {
  live place = play.current.game.customer()
  live customer = customers.in_queue(play.current.number, @place)
  live receipt = play.current.game.receipt()
  live mood = mood_after(@receipt)
  live owed = play.current.game.owed
  live par = play.current.order.drops.size
  live fallen = @receipt?.paid else worth(play.current.game.books.change)

  <section class="counter {@mood.name}" aria-label="Customer">
    <div class="portrait" key={@customer.name}><Portrait customer={@customer} mood={@mood}/></div>
    <hgroup>
      <h2>{@customer.title}</h2>
      <p>
        "{@place + 1} of {customer_count}"
        if @par > 0 { " · Par {@par}" }
        " · " <span>{play.current.game.drops_made.with_noun("drop", "drops")}</span>
        if play.current.game.is_helped { " · " <span>"with help"</span> }
      </p>
    </hgroup>
    <dl id="order">
      <div class="owed"><dt>"Owed"</dt><dd>{money(@owed)}</dd></div>
      <div><dt>"Fallen"</dt><dd>{money(@fallen)}</dd></div>
      <div class.over={@fallen > @owed}>
        <dt>
          if @fallen > @owed { "Over" } else { "To go" }
        </dt>
        <dd>{money((@owed - @fallen).abs())}</dd>
      </div>
    </dl>
    <p id="speech" role="status">
      if @receipt is some(receipt) {
        {verdict(receipt)}
      } else if @fallen >= @owed {
        "Wait for the shelf to stop…"
      } else if play.current.attendants_drop() is some((coin, _)) {
        "Watch the attendant drop a {coin.label.lower_ascii()}."
      } else {
        "“{customers.remark(@customer)}”"
      }
    </p>
  </section>
}

fn mood_after(receipt: Receipt?) -> Mood {
  settled = receipt else return :waiting
  if settled.is_exact() { :pleased } else { :startled }
}

fn verdict(receipt: Receipt) -> Text {
  tip = "You get a {money(receipt.tip)} tip"
  match receipt.outcome() {
    :star_in_par if receipt.bonus == 0 => "Exact change in par! {tip}, but the house is empty."
    :star_in_par => "Exact change in par! {tip} and a {money(receipt.bonus)} bonus."
    :star => "Exact change! {tip}."
    :exact_with_help => "Exact change with help, so no star and no tip."
    :over => excess_verdict(receipt, "")
    :over_with_help => excess_verdict(receipt, " with help")
  }
}

fn excess_verdict(receipt: Receipt, help: Str) -> Text {
  if receipt.is_covered() {
    return "Too much{help}! {money(receipt.charge)} comes out of your reserve."
  }

  "{money(receipt.excess())} too much{help}, and your reserve had only {money(receipt.charge)}."
}
