// Posting a climb, changing one, and correcting its tree.
import calls
import calls { Edit }
import editing { Draft }
import router
import widgets/dialog
import ../../share/naming
import ../../src/climbs { NewClimb }
import ../../src/records { Plan, Species, Tag, Tree }
import ../../src/station
import ../../src/summaries { ClimbSummary }
import ./layout { Field, NarrowLayout }
import ./name_fields { SpeciesField, TagField }

// A tree's screen links here with its tag and species.
view PostClimb(tag: Text = "", species: Text = "") at "/climbs/new" in NarrowLayout {
  live today = await Server.station.today()
  var draft = Draft<NewClimb>.blank().preset((edit new) => {
    editing.enter(edit new.tag, tag)
    editing.enter(edit new.species, species)
    new.plan.day.set(@today)
  })

  <title>"Post a climb"</title>
  <hgroup>
    <h1>"Post a climb"</h1>
    <p>"Next you'll see the wants that your tree would advance."</p>
  </hgroup>
  <form
    class="card"
    edits={edit @draft}
    key={1}
    on.submit={
      id = await Server.climbs.post(form)
      form.reset()
      router.replace("/climbs/{id}")
    }
  >
    <TreeFields tag={edit @draft.tag} species={edit @draft.species}/>
    <PlanFields plan={edit @draft.plan}/>
    <footer><button class="primary">"Post climb"</button></footer>
  </form>
}

pub view ClimbEditor(climb: ClimbSummary, on.close) {
  var draft = Draft.of(climb.plan)

  <dialog.Dialog aria-label="Edit this climb" on.close={on.close()}>
    <form
      edits={edit @draft}
      key={climb.id}
      on.submit={
        await Server.climbs.change(climb.id, form)
        on.close()
      }
    >
      <hgroup>
        <h2>"Edit this climb"</h2>
        <p>"For another tree, use “Correct tree”."</p>
      </hgroup>
      <PlanFields plan={edit @draft}/>
      <footer>
        <button type="button" on.click={on.close()}>"Cancel"</button>
        <button class="primary">"Save"</button>
      </footer>
    </form>
  </dialog.Dialog>
}

pub view TreeCorrector(climb: ClimbSummary, on.close) {
  // The tree that the fields start from. It follows the climb until the climber enters anything.
  // After that a draft would take in a change field by field, but a species belongs with its tag.
  var tree_at_first_entry: Tree? = none
  live starting_tree = @tree_at_first_entry else climb.tree

  // The tree that Save expects the climb to have. If it has another, Save is stopped and says
  // which, and the next Save expects that one.
  var tree_at_last_stop: Tree? = none
  live expected_tree = @tree_at_last_stop else @starting_tree

  // allow(unchecked-edit): `save` sends the expected tree, for the server to check.
  var draft = Draft.of(@starting_tree)

  fn save(tree: Tree) {
    _ = await Server.climbs.correct_tree(climb.id, Edit.of(@expected_tree, tree)) catch refusal {
      if refusal.code != "changed_elsewhere" { fail refusal }
      current = (await Server.climbs.get(climb.id)).climb.tree
      @tree_at_last_stop = current
      fail calls.invalid(
        "This climb's tree has changed, and is now {current.tag}, {current.species}. Check what you've entered, and save again."
      )
    }
  }

  <dialog.Dialog aria-label="Correct this climb's tree" on.close={on.close()}>
    <form
      edits={edit @draft}
      key={climb.id}
      on.submit={
        await save(form)
        on.close()
      }
    >
      <hgroup>
        <h2>"Correct this climb's tree"</h2>
        <p>"Your promises and reports go with it."</p>
      </hgroup>
      <TreeFields
        tag={edit @draft.tag}
        species={edit @draft.species}
        on.enter={@tree_at_first_entry = @starting_tree}
      />
      <footer>
        <button type="button" on.click={on.close()}>"Cancel"</button>
        <button class="primary">"Save"</button>
      </footer>
    </form>
  </dialog.Dialog>
}

// `on.enter` hears whatever is typed or picked in either field.
view TreeFields(edit tag: Draft<Tag>, edit species: Draft<Species>, on.enter) {
  // A species follows the tag unless it was typed. The server then tells the climber if the two
  // disagree, which is how a mistyped tag is noticed.
  var is_species_typed = false

  <div class="field-row" on.input={on.enter()}>
    <TagField
      tag={edit @tag}
      on.recognize={
        if not @is_species_typed { editing.enter(edit @species, value?.species else "") }
      }
      on.pick={
        @species.set(value.species)
        @is_species_typed = false
        on.enter()
      }
    />
    <SpeciesField
      typed={@species.text()}
      form-part={edit @species}
      on.enter={
        editing.enter(edit @species, value)
        @is_species_typed = not naming.is_blank(value)
        on.enter()
      }
      placeholder="Ficus insipida"
      required
    />
  </div>
}

view PlanFields(edit plan: Draft<Plan>) {
  <div class="field-row">
    <Field label="Day" type="date" value={edit @plan.day} required/>
    <Field label="Spare minutes" type="number" value={edit @plan.spare_minutes} required/>
  </div>
  <label>
    "Note (optional)"
    <textarea
      placeholder="How high you're going, or what gear you'll carry"
      value={edit @plan.note}
    ></textarea>
  </label>
}
