// Posting a climb, changing one, and correcting its tree.
import editing { Draft }
import router
import widgets/dialog
import ../../src/climbs { NewClimb }
import ../../src/records { Plan, Species, Tag }
import ../../src/station
import ../../src/summaries { ClimbSummary }
import ./layout { Field, NarrowLayout }
import ./name_fields { SpeciesField, TagField }

// A tree's screen links here with its tag and species.
view PostClimb(tag: Text = "", species: Text = "") at "/climbs/new" in NarrowLayout {
  live today = await Server.station.today()
  var draft = Draft<NewClimb>.blank().preset((edit new) => {
    editing.enter(edit new.tag, tag)
    editing.enter(edit new.species, species)
    new.plan.day.set(@today)
  })

  <title>"Post a climb"</title>
  <hgroup>
    <h1>"Post a climb"</h1>
    <p>"Next you'll see the wants that your tree would advance."</p>
  </hgroup>
  <form
    class="card"
    edits={edit @draft}
    key={1}
    on.submit={
      id = await Server.climbs.post(form)
      form.reset()
      router.replace("/climbs/{id}")
    }
  >
    <TreeFields tag={edit @draft.tag} species={edit @draft.species}/>
    <PlanFields plan={edit @draft.plan}/>
    <footer><button class="primary">"Post climb"</button></footer>
  </form>
}

pub view ClimbEditor(climb: ClimbSummary, on.close) {
  var draft = Draft.of(climb.plan)

  <dialog.Dialog aria-label="Edit this climb" on.close={on.close()}>
    <form
      edits={edit @draft}
      key={climb.id}
      on.submit={
        await Server.climbs.change(climb.id, form)
        on.close()
      }
    >
      <hgroup>
        <h2>"Edit this climb"</h2>
        <p>"For another tree, use “Correct tree”."</p>
      </hgroup>
      <PlanFields plan={edit @draft}/>
      <footer>
        <button type="button" on.click={on.close()}>"Cancel"</button>
        <button class="primary">"Save"</button>
      </footer>
    </form>
  </dialog.Dialog>
}

pub view TreeCorrector(climb: ClimbSummary, on.close) {
  var draft = Draft.of(climb.tree)

  <dialog.Dialog aria-label="Correct this climb's tree" on.close={on.close()}>
    <form
      edits={edit @draft}
      key={climb.id}
      on.submit={
        await Server.climbs.correct_tree(climb.id, form)
        on.close()
      }
    >
      <hgroup>
        <h2>"Correct this climb's tree"</h2>
        <p>"Your promises and reports go with it."</p>
      </hgroup>
      <TreeFields tag={edit @draft.tag} species={edit @draft.species}/>
      <footer>
        <button type="button" on.click={on.close()}>"Cancel"</button>
        <button class="primary">"Save"</button>
      </footer>
    </form>
  </dialog.Dialog>
}

view TreeFields(edit tag: Draft<Tag>, edit species: Draft<Species>) {
  // A species follows the tag unless it was typed. The server then tells the climber if the two
  // disagree, which is how a mistyped tag is noticed.
  var is_species_typed = false

  <div class="field-row">
    <TagField
      tag={edit @tag}
      on.recognize={
        if not @is_species_typed { editing.enter(edit @species, value?.species else "") }
      }
      on.pick={
        @species.set(value.species)
        @is_species_typed = false
      }
    />
    <SpeciesField
      typed={@species.text()}
      form-part={edit @species}
      on.enter={
        editing.enter(edit @species, value)
        @is_species_typed = not value.is_blank()
      }
      placeholder="Ficus insipida"
      required
    />
  </div>
}

view PlanFields(edit plan: Draft<Plan>) {
  <div class="field-row">
    <Field label="Day" type="date" value={edit @plan.day} required/>
    <Field label="Spare minutes" type="number" value={edit @plan.spare_minutes} required/>
  </div>
  <label>
    "Note (optional)"
    <textarea
      placeholder="How high you're going, or what gear you'll carry"
      value={edit @plan.note}
    ></textarea>
  </label>
}
