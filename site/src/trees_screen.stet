// The record of trees, which also helps a climber choose one that's worth going up.
import locale
import extra/data_table { DataTable, column }
import ../../src/trees
import ./layout { WideLayout }

view TreesScreen() at "/trees" in WideLayout {
  live on_record = await Server.trees.list()
  live columns = [
    column("tag", "Tag"),
    column("species", "Species", filter: true),
    column("wants", "Wants it would advance"),
    column("climbs", "Climbs"),
    column("latest_day", "Latest climb"),
  ]
  live table = data_table.table(@on_record, tree => tree.id, @columns, default_sort: "-wants")

  <title>"Trees"</title>
  <hgroup>
    <h1>"Trees"</h1>
    <p>"Every tree that's been posted, with the most wanted first"</p>
  </hgroup>
  <DataTable
    table={@table}
    label="Trees"
    empty="A tree is listed here once someone posts a climb of it."
  >
    view cell(tree, field) {
      match field {
        "tag" => <a class="row-link" href="/trees/{tree.id}"><span class="tag">{tree.tag}</span></a>
        "species" => <i>{tree.species}</i>
        "latest_day" => if tree.latest_day is some(day) { "{locale.date(day)}" }
        else => "{@table.cell_text(tree, field)}"
      }
    }
  </DataTable>
}
