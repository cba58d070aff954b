// Fields for a tag and a species, which suggest those that the station already knows.
import editing { Draft }
import text_search
import widgets/combobox { Combobox }
import ../../share/naming
import ../../src/records { Tag, Tree }
import ../../src/trees
import ./climb_parts { TreeName }

const max_suggestions = 8

pub view SpeciesField(typed: Str, on.enter: Text, ...Combobox) {
  live known = Server.trees.known()
  live matches = (@known?.species else []).filter(name => naming.species_contains(name, typed))

  <div>
    <label>
      "Species"
      <Combobox
        text={typed}
        options={@matches[..min(@matches.size, max_suggestions)]}
        no_options=""
        on.input={on.enter(value)}
        on.pick={on.enter(value)}
        ...
      >
        view row(name) { <i>{name}</i> }
      </Combobox>
    </label>
  </div>
}

// As a tag is typed, `on.recognize` is sent the tree on record that has it, or none. `on.pick` is
// sent a suggestion that's chosen, which showed its species too.
pub view TagField(edit tag: Draft<Tag>, on.recognize: Tree?, on.pick: Tree) {
  live known = Server.trees.known()
  live on_record: List<Tree> = @known?.trees else []
  live typed_id = naming.tree_id(@tag.text())
  live matches = @on_record.filter(tree => {
    text_search.contains(tree.tag, @tag.text()) or naming.tree_id(tree.tag).contains(@typed_id)
  })

  live recognized = @matches.first_where(tree => naming.tree_id(tree.tag) == @typed_id)

  <div>
    <label>
      "Tree tag"
      <Combobox
        text={@tag.text()}
        options={@matches[..min(@matches.size, max_suggestions)]}
        no_options=""
        placeholder="T-042"
        required
        form-part={edit @tag}
        on.input={
          editing.enter(edit @tag, value)
          on.recognize(@recognized)
        }
        on.pick={
          @tag.set(value.tag)
          on.pick(value)
        }
        // The trees may have come since the last key.
        on.focusout={if @recognized is not none { on.recognize(@recognized) }}
      >
        view row(tree) { <TreeName tree={tree}/> }
      </Combobox>
    </label>
  </div>
}
