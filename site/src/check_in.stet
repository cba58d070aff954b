// The buttons that a researcher uses on their want's samples.
import calls
import icons { Icon }
import widgets/dialog
import ../../share/samples { Sample, Verdict }
import ../../src/verdicts
import ./want_parts { Instructions }

pub view ReceiveAll(samples: [Sample]) {
  live waiting = samples.filter(it => it.is_waiting)
  live ready = @waiting.filter(it => it.status == :collected and it.warnings.is_empty())
  live decision = calls.deciding_on(@ready.map(it => it.snapshot()))

  if not @waiting.is_empty() {
    <div class="row actions check-in">
      <span id="waiting" class="muted">
        "{@waiting.size} waiting · {@ready.size} collected with no warning"
      </span>
      if not @ready.is_empty() {
        <button class="primary end" on.click={await Server.verdicts.receive_all(@decision.seen)}>
          <Icon name={icons.check_check}/>"Receive all"
        </button>
      }
    </div>
  }
}

// Each decision is in a view that appears with its buttons, so the change that brought them doesn't
// stop their first press.
pub view VerdictButtons(sample: Sample) {
  var giving: Verdict? = none

  if sample.is_waiting or @giving is not none {
    <GiveVerdict sample={sample} giving={edit @giving}/>
  }
  if sample.verdict is not none { <UndoVerdict sample={sample}/> }
}

view GiveVerdict(sample: Sample, edit giving: Verdict?) {
  live decision = calls.deciding_on(sample.snapshot())

  if sample.is_waiting {
    <div class="row actions check-in">
      <button aria-label="Receive {sample.tag}" on.click={@giving = :received}>
        <Icon name={icons.check}/>"Receive"
      </button>
      <button aria-label="Reject {sample.tag}" on.click={@giving = :rejected}>
        <Icon name={icons.x}/>"Reject"
      </button>
    </div>
  }
  if @giving is some(verdict) {
    <dialog.Dialog aria-label="Check in a sample" on.close={@giving = none}>
      // allow(unchecked-edit): the bench note starts empty, and a verdict never replaces another.
      <form
        class="check-in"
        key={sample.id}
        on.submit={
          await Server.verdicts.give(@decision.seen, verdict, form)
          if @giving == verdict { @giving = none }
        }
      >
        <VerdictFields sample={sample} verdict={verdict}/>
        <footer>
          <button type="button" on.click={@giving = none}>"Cancel"</button>
          // A receipt needs no note, so a phone shouldn't open its keyboard for one.
          <button class="primary" autofocus={verdict == :received}>"Mark {verdict.name}"</button>
        </footer>
      </form>
    </dialog.Dialog>
  }
}

view VerdictFields(sample: Sample, verdict: Verdict) {
  <h2><span class="tag">{sample.tag}</span> " from {sample.climber}"</h2>
  <Instructions text={sample.note}/>
  for warning in sample.warnings { <p class="alert warning">{warning}</p> }
  match verdict {
    :received => <div>
      <label>
        "Bench note (optional)" <textarea name="bench_note" placeholder="Freezer B2"></textarea>
      </label>
    </div>
    :rejected => {
      <p>"This sample will no longer count, so its place and its tree will be open again."</p>
      <div>
        <label>
          "Bench note"
          <textarea name="bench_note" placeholder="Mouldy, or never arrived"></textarea>
        </label>
      </div>
    }
  }
}

view UndoVerdict(sample: Sample) {
  live decision = calls.deciding_on(sample.snapshot())

  fn undo() {
    detail: Text = if sample.bench_note.is_blank() {
      ""
    } else {
      "Your bench note will be erased: “{sample.bench_note}”"
    }

    if await dialog.confirm(
      "Undo the verdict on {sample.tag}?",
      detail: detail,
      accept: "Undo it",
      decline: "Keep it",
      is_destructive: true,
    ) {
      await Server.verdicts.undo(@decision.seen)
    }
  }

  <div class="row actions check-in">
    <button class="ghost" aria-label="Undo {sample.tag}" on.click={await undo()}>
      <Icon name={icons.undo_2}/>"Undo"
    </button>
  </div>
}
