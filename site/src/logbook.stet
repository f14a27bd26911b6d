// The table of past years.
import extra/data_table { column }
import widgets/dialog
import ./chronicle
import ./session

pub view Logbook(on.close) {
  live columns = [
    column("year", "Year", width: 84, numeric: true),
    column("workers", "Workers", width: 124, numeric: true),
    column("wages", "Earned", width: 116, numeric: true),
    column("harvest", "Harvest", width: 118, numeric: true),
    column("food_left", "In store", width: 118, numeric: true),
    column("news", "News", sortable: false, cell_class: "news"),
  ]

  live entries = chronicle.entries(session.current)
  live years = data_table.table(
    @entries,
    entry => "{entry.year}",
    @columns,
    default_sort: "-year",
    is_paged: false,
  )

  <dialog.Dialog class="logbook" aria-labelledby="logbook-title" on.close={on.close()}>
    <header>
      <h2 id="logbook-title">"Logbook"</h2>
      <button on.click={on.close()}>"Close"</button>
    </header>
    <data_table.Table
      table={@years}
      label="Past years"
      empty="No year has ended yet."
      style.max-height="62vh"
    />
  </dialog.Dialog>
}
