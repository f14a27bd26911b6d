// The story and the rules, shown on a first visit and from the Help button.
import icons { Icon }
import widgets/dialog
import widgets/shortcuts
import ./colony
import ./farming
import ./game
import ./keys
import ./session
import ./words

pub view Briefing(on.close) {
  <dialog.Sheet
    side={:right}
    class="briefing"
    aria-labelledby="briefing-title"
    on.close={on.close()}
  >
    <h2 id="briefing-title">"After a thousand years, dawn."</h2>
    <p class="story">
      "The sun is weak, and the world is so white that most of its light bounces off. You have twelve workers and a vault of sleepers, and the vault has power for {game.last_year} years."
    </p>
    <ol>
      <Step icon={icons.sun} title="Thaw one band.">
        "Pile dust, mirrors and greenhouses on one latitude. Bare ground soaks up the light that ice throws away, so past its tipping point a band stays warm by itself."
      </Step>
      <Step icon={icons.waves} title="Then ease off.">
        "At {words.whole_degrees(farming.flood_point)} meltwater floods the farms, and below 0° they freeze. The chart sees both coming. Move your mirrors on to the next band."
      </Step>
      <Step icon={icons.users} title="Wake people when you can feed them.">
        "Each worker earns {game.wage} credits a year and eats one ration. Sleepers wake only if the stores hold a year's food for everyone, and the unfed go back to sleep."
      </Step>
      <Step icon={icons.wheat} title="Feed them all.">
        "You win when all {session.current.colony.original} are awake, and {game.harvests_to_win} harvests in a row have been enough for them."
      </Step>
      <Step icon={icons.coins} title="Trade food for time.">
        "The button beside the rations sells {colony.rations_a_sale} of them, or all that are left, at a fixed price of {game.ration_price} credit each. In a year in which you wake anyone, a sale has to leave a ration for everyone awake. Rations can't be bought, so in other years running short is your gamble."
      </Step>
      <Step icon={icons.repeat} title="Leave the chores to standing orders.">
        "Each band has two switches, which act as you end the year, before wages and on the warmest band first. "
        <b>"Keep dusted"</b>
        " tops up a band that's below 0° to five loads, as far as your credits go. "
        <b>"Hold at 12°"</b>
        " shares out the parked mirrors and those on held bands, and parks the rest. Each gets the fewest that bring it to 12°, or else all that are left, up to six. It never launches a mirror or sells a greenhouse, so a held band can still flood. The list of bands marks both in amber."
      </Step>
    </ol>
    <button class="primary" autofocus on.click={on.close()}>
      if session.can_undo { "Back to the planet" } else { "Begin" }
    </button>
    <details class="wide-only">
      <summary>"Keys"</summary>
      <shortcuts.Sheet commands={keys.commands}/>
    </details>
  </dialog.Sheet>
}

view Step(icon: icons.Drawing, title: Str, children: view()) {
  <li><Icon name={icon}/><p><strong>{title}</strong>children()</p></li>
}
