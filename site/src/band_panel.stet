// The chosen band: where its heat goes, and what can be bought for it.
import ./chart { Chart }
import ./climate { watt }
import ./farming
import ./session
import ./shop { Shop }
import ./words
import ./worlds { Latitude }

pub view BandPanel(at: Latitude) {
  live temperature = session.current.estate.band(at).temperature
  live next_temperature = session.future[1][Int(at)].temperature

  <section class="panel is-{farming.condition(@temperature).name}" aria-labelledby="band-name">
    <header>
      <h2 id="band-name">{at.label}</h2>
      <p class="span">{at.span}</p>
      <p id="reading">
        <strong>{words.degrees(@temperature)}</strong>
        " {words.change(@temperature, @next_temperature)} this year"
      </p>
    </header>
    <Chart/>
    <HeatBalance at={at}/>
    <Shop at={at}/>
  </section>
}

view HeatBalance(at: Latitude) {
  live balance = climate.balance(session.prepared.bands, Int(at))
  live reflected_percent = (session.prepared.band(at).reflection() + 5) / 10

  <dl class="balance" aria-label="Heat balance, in watts for each square meter">
    <Flow label="Light absorbed" heat={@balance.absorbed}/>
    <Flow label="Heat lost" heat={-@balance.lost}/>
    <Flow label="Neighbors" heat={@balance.from_neighbors}/>
    <div><dt>"Light reflected"</dt><dd>"{@reflected_percent}%"</dd></div>
  </dl>
}

view Flow(label: Str, heat: Int) {
  <div><dt>{label}</dt><dd>"{words.signed_watts((heat + watt / 2).floor_div(watt))} W"</dd></div>
}
