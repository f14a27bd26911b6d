// The table of past years.
import extra/data_table { column }
import widgets/dialog
import ./chronicle
import ./session

pub view Logbook(on.close) {
  live columns = [
    column("year", "Year", numeric: true),
    column("workers", "Workers", numeric: true),
    column("wages", "Earned", numeric: true),
    column("harvest", "Harvest", numeric: true),
    column("food_left", "Rations left", numeric: true),
    column("news", "News", sortable: false),
  ]

  live entries = chronicle.entries(session.current)
  live years = data_table.table(
    @entries,
    entry => "{entry.year}",
    @columns,
    default_sort: "-year",
    is_paged: false,
  )

  <dialog.Dialog class="logbook" aria-labelledby="logbook-title" on.close={on.close()}>
    <header>
      <h2 id="logbook-title">"Logbook"</h2>
      <button on.click={on.close()}>"Close"</button>
    </header>
    <data_table.Table
      table={@years}
      label="Past years"
      empty="No year has ended yet."
      style.max-height="62vh"
    />
  </dialog.Dialog>
}
