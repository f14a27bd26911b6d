// The dialogs that end one game and begin another.
import widgets/dialog
import ./game { Outcome }
import ./session
import ./worlds { World }

const years_to_go_back = 5

table headline(outcome: Outcome) -> Str {
  :won         => "The planet is awake"
  :all_asleep  => "The last worker has gone back to sleep"
  :out_of_time => "The vault's power has run out"
}

pub view Ending(outcome: Outcome, on.close, on.new_game) {
  live colony = session.current.colony
  live years = session.current.past.size
  live world = session.current.estate.world

  <dialog.Dialog class="beside-planet" aria-labelledby="ending-title" on.close={on.close()}>
    <div class="ending" class.won={outcome == :won}>
      <h2 id="ending-title">{headline(outcome)}</h2>
      <p id="ending-story">
        match outcome {
          :won => "All {@colony.original} colonists walk under {@world.label}'s sky, and its farms feed them."
          :all_asleep => "The food ran out. All {@colony.original} colonists are safe in the vault, with nobody left to wake them."
          :out_of_time
            if @colony.asleep
              > 0 => "{@colony.awake.with_noun("colonist is", "colonists are")} awake, and {@colony.asleep} will sleep on until another dawn."
          :out_of_time => "Everyone is awake, but the farms didn't feed them all for {game.harvests_to_win} years running."
        }
      </p>
      <dl>
        <div><dt>"Years"</dt><dd>"{@years}"</dd></div>
        <div>
          <dt>"Bands that hold unaided"</dt><dd>"{session.holds_unaided.count(it => it)}"</dd>
        </div>
        <div>
          <dt>"Farms lost to floods"</dt>
          <dd>"{session.current.past.sum(year => year.farms_lost)}"</dd>
        </div>
      </dl>
      <footer>
        <button on.click={on.close()}>"Look at the planet"</button>
        if outcome != :won {
          <button on.click={session.rewind(years_to_go_back)}>
            "Go back {years_to_go_back} years"
          </button>
        }
        <button class="primary" on.click={on.new_game()}>"Choose a world"</button>
      </footer>
    </div>
  </dialog.Dialog>
}

pub view WorldPicker(on.close) {
  <dialog.Dialog aria-labelledby="worlds-title" on.close={on.close()}>
    <div class="worlds">
      <h2 id="worlds-title">"Choose a world"</h2>
      for world in World.all key world.name {
        <button
          id="world-{world.name}"
          class="plain world"
          on.click={
            session.start(world)
            on.close()
          }
        >
          <span class="orb orb-{world.name}"></span>
          <strong>{world.label}</strong>
          <span class="facts">
            "{world.colonists} colonists"
            if session.fastest_wins.get(world) is some(years) {
              " · " <em>"won in {years} years"</em>
            }
          </span>
          <span class="blurb">{world.blurb}</span>
        </button>
      }
      <footer>
        match session.current.outcome() {
          none => if session.can_undo { <p>"Choosing one ends the game that you're playing."</p> }
          some(:all_asleep | :out_of_time) => <p>
            "Choosing one replaces your last game, which could still be wound back."
          </p>
          some(:won) => {}
        }
        <button autofocus on.click={on.close()}>"Cancel"</button>
      </footer>
    </div>
  </dialog.Dialog>
}
