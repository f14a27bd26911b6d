// The page's layout, its top bar, and which dialog is open.
import icons { Icon }
import storage
import widgets/toasts
import widgets/tooltips
import ./band_panel { BandPanel }
import ./briefing { Briefing }
import ./ending { Ending, WorldPicker }
import ./game
import ./globe { Globe }
import ./guidance { Advisor, Goals }
import ./keys
import ./logbook { Logbook }
import ./session
import ./vault { Vault }

type Overlay = briefing | worlds | logbook

var overlay: Overlay? = none
var has_seen_ending = false
live is_briefed = storage.slot("cold-planet.briefed", false)

// A game that's wound back and ends again gets its ending again.
task forget_ending {
  run while not session.is_over

  @has_seen_ending = false
}

fn choose_world() {
  @has_seen_ending = session.is_over
  @overlay = :worlds
}

fn close_briefing() {
  @is_briefed.set(true)
  @overlay = none
}

view Page() {
  <main class="game dark" on.keydown={keys.press(event)}>
    <TopBar/>
    <section class="planet" aria-label="The planet">
      <Globe/>
    </section>
    <BandPanel at={session.selected}/>
    <div class="dock">
      <Advisor/>
      <Vault on.new_game={choose_world()}/>
    </div>
    <Dialogs/>
    <toasts.ToastList/>
    <tooltips.Tooltips/>
  </main>
}

view Dialogs() {
  live shown: Overlay? = if @is_briefed.value { @overlay } else { :briefing }

  match @shown {
    some(:briefing) => <Briefing on.close={close_briefing()}/>
    some(:worlds) => <WorldPicker on.close={@overlay = none}/>
    some(:logbook) => <Logbook on.close={@overlay = none}/>
    none => if session.current.outcome() is some(outcome) and not @has_seen_ending {
      <Ending outcome={outcome} on.close={@has_seen_ending = true} on.new_game={choose_world()}/>
    }
  }
}

view TopBar() {
  live date = if session.is_over {
    "After {session.current.past.size.with_noun("year", "years")}"
  } else {
    "Year {session.current.year()} of {game.last_year}"
  }

  <header class="top">
    <hgroup>
      <h1>"Waking the Cold Planet"</h1>
      <p id="year">"{session.current.estate.world.label} · {@date}"</p>
    </hgroup>
    <Goals/>
    <div class="tools">
      <Tool
        label="Undo"
        icon={icons.undo_2}
        disabled={not session.can_undo}
        on.click={session.undo()}
      />
      <Tool
        label="Back a year"
        icon={icons.rewind}
        disabled={session.current.year() == 1}
        on.click={session.rewind(1)}
      />
      <Tool label="Logbook" icon={icons.scroll_text} on.click={@overlay = :logbook}/>
      <Tool label="New game" icon={icons.orbit} on.click={choose_world()}/>
      <Tool label="Help" icon={icons.circle_question_mark} on.click={@overlay = :briefing}/>
    </div>
    if session.is_save_unreadable {
      <p class="alert warning" role="alert">
        "Your saved game couldn't be read. Playing will replace it."
      </p>
    }
  </header>
}

view Tool(label: Str, icon: icons.Drawing, ...button) {
  <button class="ghost icon" aria-label={label} data-tip={label} ...><Icon name={icon}/></button>
}
