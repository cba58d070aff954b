// Posting a want, and changing one.
import drafts
import editing { Draft }
import router
import widgets/dialog
import ../../src/records { Terms }
import ../../src/summaries { WantSummary }
import ../../src/wants
import ./layout { Field, NarrowLayout }
import ./name_fields { SpeciesField }

view NewWant() at "/wants/new" in NarrowLayout {
  var draft = Draft<Terms>.blank()

  <title>"Post a want"</title>
  <hgroup>
    <h1>"Post a want"</h1>
    <p>"Climbers see it whenever their tree would bring it closer to done."</p>
  </hgroup>
  <form
    class="card"
    edits={edit @draft}
    key={1}
    on.submit={
      id = await Server.wants.post(form)
      form.reset()
      router.replace("/wants/{id}")
    }
  >
    <TermsFields terms={edit @draft}/>
    // Without this, a reload would put back every field but the species, and blank means any.
    <drafts.Autosave name="new want"/>
    <footer><button class="primary">"Post want"</button></footer>
  </form>
}

pub view WantEditor(want: WantSummary, on.close) {
  var draft = Draft.of(want.terms)

  // This isn't live, since a field that locked midway would keep typing that can't be saved.
  var is_promised = want.to_find < want.terms.trees

  <dialog.Dialog aria-label="Edit this want" on.close={on.close()}>
    <form
      edits={edit @draft}
      key={want.id}
      on.submit={
        await Server.wants.change(want.id, form)
        on.close()
      }
    >
      <h2>"Edit this want"</h2>
      if @is_promised {
        <p class="muted">
          "Climbers have promised this, so its sample and species stay as they are."
        </p>
      }
      <TermsFields terms={edit @draft} is_promised={@is_promised}/>
      <footer>
        <button type="button" on.click={on.close()}>"Cancel"</button>
        <button class="primary">"Save"</button>
      </footer>
    </form>
  </dialog.Dialog>
}

view TermsFields(edit terms: Draft<Terms>, is_promised: Bool = false) {
  <Field
    label="Sample"
    placeholder="Sun leaves"
    value={edit @terms.sample}
    required
    readonly={is_promised}
  />
  <SpeciesField
    typed={@terms.species.text()}
    form-part={edit @terms.species}
    on.enter={editing.enter(edit @terms.species, value)}
    placeholder="Leave blank for any species"
    readonly={is_promised}
  />
  <div class="field-row">
    <Field label="Different trees" type="number" value={edit @terms.trees} required/>
    <Field label="Minutes per tree" type="number" value={edit @terms.minutes_each} required/>
    <Field label="Last day (optional)" type="date" value={edit @terms.last_day}/>
  </div>
  <label>
    "Instructions (optional)"
    <textarea
      placeholder="What to cut, how to bag it, and where to leave it"
      value={edit @terms.instructions}
    ></textarea>
  </label>
}
