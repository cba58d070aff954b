// The record of trees, which also helps a climber choose one that's worth going up.
import fields
import locale
import text_search
import extra/data_table { DataTable, FilterOption, Query, column }
import ../../share/naming
import ../../src/trees { ListedTree }
import ./layout { WideLayout }

// The table compares plain text, so it filters by `species_key`. It finds a tree that's searched
// for in another spelling by `spelled_as`, which repeats the words of the search that mean this
// tree.
data TreeRow { tree: ListedTree, tag_key: Text, species_key: Text, spelled_as: Text = "" }

TreeRow is fields.Fields

// An earlier release took a species that's invisible, and the table can't filter by an empty key.
const blank_species = "(Blank)"

fn row_for(tree: ListedTree) -> TreeRow {
  key = naming.species_key(tree.species)
  TreeRow {
    tree,
    tag_key: naming.tree_id(tree.tag),
    species_key: if key.is_empty() { blank_species } else { key },
  }
}

fn with_spellings(rows: [TreeRow], search: Str) -> List<TreeRow> {
  words = search.words().list()

  // A tag may have spaces, so the whole search is tried too.
  as_tags = ([search] + words).map(text => (text, naming.tree_id(text)))

  // The table finds a plain word in `species_key` by itself, which is much quicker.
  as_species = words
    .map(word => (word, naming.species_key(word)))
    .filter(((word, key)) => text_search.fold(word) != text_search.fold(key))

  rows.map(row => {
    meant = as_tags.filter(((_, key)) => key == row.tag_key)
      + as_species.filter(((_, key)) => text_search.contains(row.species_key, key))
    TreeRow { ..row, spelled_as: meant.map(((text, _)) => text).join(" ") }
  })
}

// Each species is named as its first tree spells it.
fn species_choices(rows: [TreeRow]) -> List<FilterOption> {
  var labels = Map<Text, Text>()
  for row in rows { _ = labels.get_or_insert(row.species_key, row.tree.species) }
  if labels.has(blank_species) { labels[blank_species] = blank_species }
  var choices = labels.map((value, label) => FilterOption { value, label })
  locale.sort_by(edit choices, choice => choice.value)
  choices
}

view TreesScreen() at "/trees" in WideLayout {
  live on_record = await Server.trees.list()
  var query = Query {}
  live search = @query.search
  live keyed = @on_record.map(row_for)
  live rows = with_spellings(@keyed, @search)
  live columns = [
    column("tree.tag", "Tag", also_shows: ["spelled_as"]),
    column("species_key", "Species", options: species_choices(@keyed), also_shows: [
      "tree.species",
    ]),
    column("tree.wants", "Wants it would advance"),
    column("tree.climbs", "Climbs"),
    column("tree.latest_day", "Latest climb"),
  ]
  live table = data_table.table(
    @rows,
    row => row.tree.id,
    @columns,
    @query,
    default_sort: "-tree.wants",
    on.query: @query = value,
  )

  <title>"Trees"</title>
  <hgroup>
    <h1>"Trees"</h1>
    <p>"Every tree that's been posted, with the most wanted first"</p>
  </hgroup>
  <DataTable
    table={@table}
    label="Trees"
    empty="A tree is listed here once someone posts a climb of it."
  >
    view cell(row, field) {
      tree = row.tree
      match field {
        "tree.tag" => <a class="row-link" href="/trees/{tree.id}">
          <span class="tag">{tree.tag}</span>
        </a>
        "species_key" => <i>{tree.species}</i>
        "tree.latest_day" => if tree.latest_day is some(day) { "{locale.date(day)}" }
        else => "{@table.cell_text(row, field)}"
      }
    }
  </DataTable>
}
