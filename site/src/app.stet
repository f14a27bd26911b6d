import icons { Icon }
import widgets/tooltips
import ./globe { Globe }
import ./band_panel { BandPanel }
import ./game
import ./guidance { Advisor, Goals }
import ./session
import ./vault { Vault }

view Page() {
  <main class="game dark">
    <TopBar/>
    <section class="planet" aria-label="The planet">
      <Globe/>
      <Advisor/>
    </section>
    <BandPanel at={session.selected}/>
    <Vault/>
    <tooltips.Tooltips/>
  </main>
}

view TopBar() {
  <header class="top">
    <hgroup>
      <h1>"Waking the Cold Planet"</h1>
      <p id="year">
        "{session.current.estate.world.label} · Year {min(session.current.year(), game.last_year)} of {game.last_year}"
      </p>
    </hgroup>
    <Goals/>
    <div class="tools">
      <Tool
        label="Undo"
        icon={icons.undo_2}
        disabled={not session.can_undo}
        on.click={session.undo()}
      />
      <Tool
        label="Back a year"
        icon={icons.rewind}
        disabled={session.current.year() == 1}
        on.click={session.rewind(1)}
      />
    </div>
  </header>
}

view Tool(label: Str, icon: icons.Drawing, ...button) {
  <button class="ghost icon" aria-label={label} data-tip={label} ...><Icon name={icon}/></button>
}
