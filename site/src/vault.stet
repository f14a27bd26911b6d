// The bar along the bottom: who's awake, what they have to eat, and the button that ends the year.
import icons { Icon }
import ./food { Supply }
import ./forecast
import ./game
import ./session
import ./standing

live colony = session.current.colony

pub view Vault(on.new_game) {
  <footer class="vault">
    <Census/>
    if session.current.would_sale_starve_the_woken() {
      <p id="sale-note" class="note">
        "You woke sleepers this year, so a sale must leave {@colony.awake} rations."
      </p>
    }
    <Stores/>
    // A number that was chosen for one year isn't carried into the next, or into a second waking.
    <Waking key="{session.current.year()} {@colony.awake} {@colony.original}"/>
    if session.is_over {
      <button class="primary onward" on.click={on.new_game()}>"Play again"</button>
    } else {
      <StandingBill/>
      <button class="primary onward" on.click={session.end_year()}>
        "End year"
        <Icon name={icons.arrow_right}/>
      </button>
    }
  </footer>
}

view StandingBill() {
  live bill = standing.bill(session.current.estate)

  if @bill.paid < @bill.wanted {
    <p id="bill" class="note alarm">"Standing orders: {@bill.paid} of {@bill.wanted} credits"</p>
  } else if @bill.wanted > 0 {
    <p id="bill" class="note">"Standing orders: {@bill.paid} credits"</p>
  }
}

view Census() {
  <div class="census">
    <p id="census">
      <strong class="awake">"{@colony.awake}"</strong>
      " awake + "
      <strong>"{@colony.asleep}"</strong>
      " asleep = {@colony.original}"
    </p>
    <div class="pods" aria-hidden="true">
      for pod in 0..@colony.original { <i class.open={pod < @colony.awake}></i> }
    </div>
  </div>
}

view Stores() {
  live lasts = food.supply(session.current)

  <div class="stores">
    <dl id="credits">
      <dt>"Credits"</dt>
      <dd>{session.current.estate.credits.with_commas()}</dd>
      <dd class="note">
        if @lasts == :years(0) { "No pay this year" } else { "+{game.wage * @colony.awake} a year" }
      </dd>
    </dl>
    <div id="food" role="group" aria-label="Rations">
      <dl>
        <dt>"Rations"</dt>
        <dd>{@colony.food.with_commas()}</dd>
        <dd class="note" class.alarm={@lasts is :years(0..=2)}>{supply(@lasts)}</dd>
      </dl>
      <button
        id="sell"
        class="small"
        disabled={not session.current.can_sell()}
        on.click={session.give(:sell_rations)}
      >
        "Sell {@colony.sellable()}"
      </button>
    </div>
    <dl id="harvest">
      <dt>"Next harvest"</dt>
      <dd>"{session.next_harvest}"</dd>
      <dd class="note">"{@colony.awake} to feed"</dd>
    </dl>
  </div>
}

fn supply(lasts: Supply) -> Text {
  match lasts {
    :to_the_end => "Enough to the end"
    :past_horizon => "Enough for {forecast.horizon}+ years"
    :years(0) => "Short this year"
    :years(count) => "Enough for {count.with_noun("year", "years")}"
  }
}

view Waking() {
  var chosen: Int? = none

  // Until the slider is moved, it offers as many as the next harvest has food to spare for.
  live most = if session.is_over { 0 } else { @colony.wakeable() }
  live count = min(@chosen else max(session.next_harvest - @colony.awake, 1), @most)
  live lasts = food.supply(session.current, woken: @count)

  <div class="waking">
    <input
      type="range"
      aria-label="Sleepers to wake"
      min={min(1, @most)}
      max={@most}
      value={@count}
      disabled={@most == 0}
      on.input={@chosen = value}
    />
    <button id="wake" class="small" disabled={@count == 0} on.click={session.give(:wake(@count))}>
      if @count == 0 { "Wake" } else { "Wake {@count}" }
    </button>
    <p id="wake-note" class="note" class.alarm={@count > 0 and @lasts is :years(0..=2)}>
      if @colony.asleep == 0 {
        "The vault is empty."
      } else if session.is_over {
        "The vault is shut."
      } else if @count == 0 {
        "Waking one more takes {@colony.awake + 1} rations in store."
      } else {
        "+{game.wage * @count} credits a year. Food is then {supply(@lasts).lower_ascii()}."
      }
    </p>
  </div>
}
