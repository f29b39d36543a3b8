// Every bull that any member has recorded.
import icons { Icon }
import extra/data_table { DataTable, FilterOption, Query }
import ../../src/herd_book
import ../../src/records { Standing }
import ./bull_parts { StandingBadge, standing_label }
import ./layout { Shell }

view HerdBook(
  edit search: Text = "",
  edit filter: Text = "",
  edit sort: Text = "",
  edit page: Int = 1,
  edit page_size: Int = 25,
) at "/bulls" in Shell {
  live found = await Server.herd_book.list(Query {
    search: @search,
    filter: @filter,
    sort: @sort,
    page: @page,
    page_size: @page_size,
  })

  live query = Query {
    search: @search,
    filter: @filter,
    sort: @sort,
    page: @page,
    page_size: @page_size,
  }

  live standings =
    Standing.all.map(it => FilterOption { value: it.name, label: standing_label(it) })
  live columns = [
    data_table.column("name", "Name"),
    data_table.column("number", "Number"),
    data_table.column("breed", "Breed"),
    data_table.column("born", "Born"),
    data_table.column("father", "Father"),
    data_table.column("ranch", "Ranch"),
    data_table.column("standing", "Standing", options: @standings),
  ]
  live table = data_table.table(
    @found.rows,
    bull => bull.id,
    @columns,
    @query,
    default_sort: "name",
    server_total: @found.total,
    is_loading: @found.query != @query,
    on.query: (@search, @filter, @sort, @page, @page_size) = value.parts(),
  )

  <title>"Herd book"</title>
  <header>
    <hgroup>
      <h1>"Herd book"</h1>
      <p>"Each bull has one record, which follows him from ranch to ranch."</p>
    </hgroup>
    <a class="button primary" href="/new-bull"><Icon name={icons.plus}/>"Record a bull"</a>
  </header>
  <DataTable table={@table} label="Bulls" empty="No bulls have been recorded yet.">
    view cell(bull, field) {
      match field {
        "name" => <a class="row-link" href="/bulls/{bull.id}">{bull.name}</a>
        "born" => "{bull.born}"
        "father" if bull.father is none => <span class="badge warning">"Unknown"</span>
        "standing" if bull.standing is :away => <span class="muted">{standing_label(:away)}</span>
        "standing" => <StandingBadge standing={bull.standing}/>
        else => "{@table.cell_text(bull, field)}"
      }
    }
  </DataTable>
}
