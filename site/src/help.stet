// How to play: a few lines that always show, and the rest in a dialog.
import widgets/dialog
import widgets/shortcuts
import ./books { usual_bonus, usual_tip }
import ./coins { money }
import ./controls
import ./game { customer_count }
import ./shift { chances_per_shift }

pub view Legend() {
  <aside class="legend">
    <p>
      <b>"Push off exactly what's owed. "</b>
      <span class="mouse">"Pick a coin, aim, and click to drop it."</span>
      <span class="finger">"Pick a coin, drag to aim, and press Drop."</span>
    </p>
    <p class="rings">
      <span><i class="falls"></i>"Will fall"</span>
      <span><i class="teeters"></i>"On the brink"</span>
    </p>
  </aside>
}

pub view Help(on.close) {
  <dialog.Dialog aria-label="Instructions" on.close={on.close()}>
    <div class="help">
      <h2 tabindex="-1" autofocus>"How to play"</h2>
      <p>
        "A shift has {customer_count} customers. Each coin that you drop gets one push from the wall, "
        "and a bigger coin shoves the pile further. A coin falls when its center passes the edge."
      </p>
      <p>
        "The customer takes all that has fallen, once it's enough and the shelf has stopped. "
        "Exact change earns a star and a tip of up to {money(usual_tip)}, and any excess comes out of your reserve. "
        "The shift ends early if the reserve can't cover it, or if you run out of coins."
      </p>
      <p>
        "The arrows show most of the push, but not its last nudge. "
        <b>"Peek"</b>
        " shows all of it, wherever you aim, until your next drop. "
        <b>"Par"</b>
        " is the number of drops that the attendant takes to pay an order exactly."
      </p>
      <p>
        "Your drops are counted beside the par. Earn a star in par or fewer, and the house pays a "
        <b>"bonus"</b>
        " of {money(usual_bonus)} into your reserve, on top of the tip. An order with no par has none."
      </p>
      <p>
        <b>"Again"</b>
        " is a second chance, and a game has {chances_per_shift}. It goes back to when the customer of "
        "the latest drop stepped up, even if the shift has ended. It takes back any tip and bonus, but spent peeks stay spent."
      </p>
      <p>
        <b>"Show me"</b>
        " has the attendant pay an order with your coins, if none has been dropped for it yet. "
        "That customer then earns no star, tip or bonus, even after a second chance."
      </p>
      <details>
        <summary>"Keys"</summary>
        <shortcuts.Sheet commands={controls.commands}/>
      </details>
      <button class="primary" on.click={on.close()}>"Got it"</button>
    </div>
  </dialog.Dialog>
}
