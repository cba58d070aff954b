// One tree: its climbs, and the wants that it would advance.
import editing { Draft }
import icons { Icon }
import widgets/dialog
import ../../src/records { Tree }
import ../../src/trees
import ./climb_parts { ClimbsByDay, TreeName }
import ./layout { Field, WideLayout }
import ./want_parts { WantCards }

view TreeScreen(id: Text) at "/trees/{id}" in WideLayout {
  live detail = await Server.trees.get(id)
  live tree = @detail.tree
  var is_correcting = false

  <title>"Tree {@tree.tag}"</title>
  <header>
    <h1><TreeName tree={@tree}/></h1>
    if @detail.may_correct {
      <button class="ghost" on.click={@is_correcting = true}>
        <Icon name={icons.pencil}/>"Correct species"
      </button>
    }
    <a class="button primary" href="/climbs/new?tag={@tree.tag}&species={@tree.species}">
      <Icon name={icons.plus}/>"Climb this tree"
    </a>
  </header>
  <div class="columns">
    <section class="wide">
      <h2>"Climbs"</h2>
      if @detail.climbs.is_empty() {
        <p class="empty">"Nobody is planning to climb this tree."</p>
      }
      <ClimbsByDay climbs={@detail.climbs.reversed()} today={@detail.today}/>
    </section>
    <section>
      <h2>"Wants it would advance"</h2>
      if @detail.wants.is_empty() { <p class="empty">"No want needs this tree right now."</p> }
      <WantCards wants={@detail.wants}/>
    </section>
  </div>
  if @is_correcting {
    <SpeciesEditor id={id} tree={@tree} on.close={@is_correcting = false}/>
  }
}

view SpeciesEditor(id: Str, tree: Tree, on.close) {
  var draft = Draft.of(tree.species)

  <dialog.Dialog aria-label="Correct this tree" on.close={on.close()}>
    <form
      edits={edit @draft}
      key={id}
      on.submit={
        await Server.trees.correct(id, form)
        on.close()
      }
    >
      <h2>"Correct {tree.tag}"</h2>
      <p>"Samples that were promised for the old species still count, and get a warning."</p>
      <Field label="Species" value={edit @draft} required/>
      <footer>
        <button type="button" on.click={on.close()}>"Cancel"</button>
        <button class="primary">"Save"</button>
      </footer>
    </form>
  </dialog.Dialog>
}
