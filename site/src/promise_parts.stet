// A climb's promises, with the buttons that its climber uses on them.
import calls
import icons { Icon }
import time { Date }
import widgets/dialog
import widgets/toasts
import ../../share/samples { Status, Verdict }
import ../../src/climbs { ClimbDetail, PromiseOnClimb }
import ../../src/promises { Outcome, Report }
import ./layout { Field }
import ./want_parts { Instructions, WantHeading }

pub view Promises(detail: ClimbDetail) {
  <section id="promises">
    <hgroup>
      <h2>
        if detail.climb.is_mine { "Your promises" } else { "Promises" }
      </h2>
      <p>"Marked collected or missed after the climb"</p>
    </hgroup>
    if detail.promises.is_empty() { <p class="empty">"Nothing is promised on this climb."</p> }
    <ul class="cards" tabindex="-1">
      for promise in detail.promises {
        <li class="card want promise-{promise.standing.name}" tabindex="-1">
          <WantHeading want={promise.want} minutes={promise.minutes}>
            <StatusBadge
              status={promise.status}
              has_verdict={promise.verdict is not none}
              is_past={detail.climb.plan.day < detail.today}
            />
          </WantHeading>
          if promise.earlier_instructions is some(earlier) {
            <LabeledInstructions label="When promised" text={earlier}/>
            <LabeledInstructions label="Now" text={promise.want.terms.instructions}/>
          } else if promise.standing == :promised {
            <Instructions text={promise.want.terms.instructions}/>
          } else {
            <Instructions text={promise.note}/>
          }
          if promise.verdict is some(verdict) {
            <VerdictGiven verdict={verdict} bench_note={promise.bench_note}/>
          }
          for warning in promise.warnings { <p class="alert warning">{warning}</p> }
          if detail.climb.is_mine and promise.verdict is none {
            <Actions promise={promise} day={detail.climb.plan.day} today={detail.today}/>
          }
        </li>
      }
    </ul>
  </section>
}

view LabeledInstructions(label: Str, text: Str) {
  <p class="instructions">
    <b>"{label}: "</b>
    if text.is_blank() { <i>"No instructions"</i> } else { {text} }
  </p>
}

pub view StatusBadge(status: Status, has_verdict: Bool, is_past: Bool) {
  match status {
    :promised if has_verdict => <span class="badge">"Not reported"</span>
    :promised if is_past => <span class="badge danger">"Awaiting report"</span>
    :promised => <span class="badge warning">"Promised"</span>
    :collected => <span class="badge success">"Collected"</span>
    :missed => <span class="badge">"Missed"</span>
  }
}

pub view VerdictGiven(verdict: Verdict, bench_note: Str) {
  <p class="verdict">
    match verdict {
      :received => <span class="badge success"><Icon name={icons.check}/>"Received"</span>
      :rejected => <span class="badge danger"><Icon name={icons.x}/>"Rejected"</span>
    }
    " {bench_note}"
  </p>
}

view Actions(promise: PromiseOnClimb, day: Date, today: Date) {
  live sample = promise.want.terms.sample
  live decision =
    calls.deciding_on(Report { id: promise.id, status: promise.status, note: promise.note })
  var reporting: Outcome? = none

  // These two only ask first if the climber would lose something that they can't put back.
  fn withdraw() {
    is_sure = today <= day
      or await dialog.confirm(
        "Withdraw this promise?",
        detail: "This climb's day has passed, so you can't promise it again.",
        accept: "Withdraw it",
        decline: "Keep it",
        is_destructive: true,
      )

    if is_sure { await Server.promises.withdraw(promise.id) }
  }

  fn undo() {
    is_sure = promise.note.is_blank()
      or await dialog.confirm(
        "Undo this report?",
        detail: "Your note will be erased: “{promise.note}”",
        accept: "Undo it",
        decline: "Keep it",
        is_destructive: true,
      )

    if is_sure { await Server.promises.undo_report(@decision.seen) }
  }

  <div class="row actions">
    if promise.status == :promised {
      if day <= today {
        <button aria-label="Collected {@sample}" on.click={@reporting = :collected}>
          <Icon name={icons.check}/>"Collected"
        </button>
        <button aria-label="Missed {@sample}" on.click={@reporting = :missed}>
          <Icon name={icons.x}/>"Missed"
        </button>
      }
      <button class="link end" aria-label="Withdraw {@sample}" on.click={await withdraw()}>
        "Withdraw"
      </button>
    } else {
      <button class="link end" aria-label="Undo {@sample}" on.click={await undo()}>"Undo"</button>
    }
  </div>
  if @reporting is some(outcome) {
    <ReportDialog promise={promise} outcome={outcome} on.close={@reporting = none}/>
  }
}

view ReportDialog(promise: PromiseOnClimb, outcome: Outcome, on.close) {
  <dialog.Dialog aria-label="Report on a sample" on.close={on.close()}>
    <form
      on.submit={
        await Server.promises.report(promise.id, outcome, form)
        toasts.show("Marked {outcome.name}.")
        on.close()
      }
    >
      <h2>{promise.want.terms.sample}</h2>
      match outcome {
        :collected => <Field
          label="Where to find it (optional)"
          name="note"
          placeholder="Bag 14, lab fridge"
        />
        :missed => {
          <p>"This reopens the need, and gives your {promise.minutes} min back."</p>
          <Field label="What happened (optional)" name="note" placeholder="Rain, or out of reach"/>
        }
      }
      <footer>
        <button type="button" on.click={on.close()}>"Cancel"</button>
        <button class="primary">"Mark {outcome.name}"</button>
      </footer>
    </form>
  </dialog.Dialog>
}
