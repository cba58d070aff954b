// Giving and undoing verdicts. These call the server directly, whatever the page offers.
import calls { Edit }
import test_tabs
import server/scenarios { anonymous, kill, start, wait }
import ./board
import ./climbs { CallingOff }
import ./main { play }
import ./promises
import ./records { Plan, Terms }
import ./scene_users { disable, joined, signed_in }
import ./scenes {
  amend, correct_species_by_admin, free_minutes, giving, is_accepted, kapok, march, mark, offers,
  post_climb, post_want, progress, promise, promising, race, receive, receiving_all, reject,
  sample_as_shown, terms, undo_report, undo_verdict, undoing_report, undoing_verdict,
  warnings_shown, wins_race,
}
import ./wants

with scenarios

test "only a want's researcher gives a verdict, and the climber can't then undo the report" {
  play(() => {
    (cy, ann, bo) = (joined("cy"), joined("ann"), joined("bo"))
    leaves = post_want(cy, "Leaves", trees: 2)
    first = promise(ann, post_climb(ann, "T-1"), leaves)
    mark(ann, first, :collected)
    mark(bo, promise(bo, post_climb(bo, "T-2"), leaves), :collected)
    receiving = giving(cy, first, :received, "Freezer B2")
    for other in [copy ann, joined("di", :staff), signed_in("admin")] {
      expect other.send(receiving) fails e and e.kind is :forbidden
      expect reject(other, first, "Mouldy") fails e and e.kind is :forbidden
    }

    expect anonymous().send(receiving) fails e and e.kind is :signed_out
    cy.send(receiving)
    expect progress(cy, leaves) == "1 received, 1 collected, 0 promised, 0 to find"
    expect undo_report(ann, first, :collected) fails e
      and e.message == "The researcher has received this sample, so you can't change it."
    expect sample_as_shown(bo, first).bench_note == "Freezer B2"
  })
}

test "a rejection needs a note, and opens the place and the tree but not the minutes" {
  play(() => {
    (cy, ann) = (joined("cy"), joined("ann"))
    (leaves, climb) = (post_want(cy, "Leaves", trees: 2), post_climb(ann, "T-1"))
    id = promise(ann, climb, leaves)
    mark(ann, id, :collected, note: "Bag 14")
    for blank in ["", "   ", "\u{a0}\n\u{3000}"] {
      expect reject(cy, id, blank) fails e and e.field == "bench_note"
    }

    reject(cy, id, "Mouldy")
    sample = sample_as_shown(ann, id)
    expect (sample.status, sample.note) == (:collected, "Bag 14")
    expect sample.verdict == :rejected and sample.bench_note == "Mouldy"
    expect offers(ann, climb) == ["Leaves: 2"] and free_minutes(ann, climb) == 20
    _ = promise(ann, climb, leaves)
    expect progress(cy, leaves) == "0 collected, 1 promised, 1 to find"
      and free_minutes(ann, climb) == 10
  })
}

test "an unreported sample waits from the day after its climb, and a verdict ends its climber's say" {
  verdict = each(Verdict.received, :rejected)
  play(() => {
    (cy, ann, bo) = (joined("cy"), joined("ann"), joined("bo"))
    (leaves, climb) = (post_want(cy, "Leaves", trees: 1), post_climb(ann, "T-1"))
    id = promise(ann, climb, leaves)
    expect cy.send(giving(cy, id, verdict, "Too soon")) fails e
      and e.message.contains("day hasn't passed")
    wait(24h)
    expect ann.send(Server.board.get()).to_report.size == 1
    cy.send(giving(cy, id, verdict, "Never arrived"))
    expect offers(bo, post_climb(bo, "T-1", day: 2)).size
      == if verdict == :rejected { 1 } else { 0 }
    expect ann.send(Server.board.get()).to_report.is_empty() and free_minutes(ann, climb) == 20

    refusal = "The researcher has {verdict.name} this sample, so you can't change it."
    expect mark(ann, id, :collected) fails e and e.message == refusal
    expect mark(ann, id, :missed) fails e and e.message == refusal
    expect undo_report(ann, id, :promised) fails e and e.message == refusal
    expect ann.send(Server.promises.withdraw(id)) fails e and e.message == refusal

    plan = Plan { day: march(1), spare_minutes: 30 }
    expect ann.send(Server.climbs.change(climb, Edit.of(plan, Plan {
      ..plan,
      day: march(3),
    }))) fails e and e.message == "A sample from this climb has a verdict, so its day can't change."

    calling_off = Seen.of(CallingOff { id: climb, day: march(1), promised: 1 })
    expect ann.send(Server.climbs.call_off(calling_off)) fails e
      and e.message == "A sample from this climb has a verdict, so it can't be called off."
    _ = ann.send(Server.climbs.change(climb, Edit.of(plan, Plan { ..plan, spare_minutes: 10 })))
  })
}

test "a missed sample gets no verdict, and nor does one that has a verdict" {
  play(() => {
    (cy, ann) = (joined("cy"), joined("ann"))
    leaves = post_want(cy, "Leaves")
    ids = ["T-1", "T-2", "T-3"].map(tag => promise(ann, post_climb(ann, tag), leaves))
    mark(ann, ids[0], :missed)
    wait(24h)
    receive(cy, ids[1])
    reject(cy, ids[2], "Never arrived")
    for (id, refusal) in [(ids[0], "was missed"), (ids[1], "Undo that"), (ids[2], "Undo that")] {
      expect receive(cy, id) fails e and e.message.contains(refusal)
      expect reject(cy, id, "Mouldy") fails e and e.message.contains(refusal)
    }
  })
}

test "a verdict is refused if the sample has changed since it was shown, even if it changed back" {
  play(() => {
    (cy, ann) = (joined("cy"), joined("ann"))
    any_tree = cy.send(Server.wants.post(Terms { ..terms("Leaves"), species: none }))
    climb = post_climb(ann, "T-1")
    id = promise(ann, climb, any_tree)
    wait(24h)
    var stale = giving(cy, id, :rejected, "Never arrived")
    plan = Plan { day: march(1), spare_minutes: 30 }
    _ = ann.send(Server.climbs.change(climb, Edit.of(plan, Plan { ..plan, day: march(2) })))
    wait(24h)
    expect cy.send(stale) fails e and e.code == "changed_elsewhere"

    stale = giving(cy, id, :rejected, "Never arrived")
    mark(ann, id, :collected)
    expect cy.send(stale) fails e and e.code == "changed_elsewhere"

    stale = giving(cy, id, :received)
    undo_report(ann, id, :collected)
    mark(ann, id, :collected)
    expect cy.send(stale) fails e and e.code == "changed_elsewhere"

    stale = giving(cy, id, :received)
    correct_species_by_admin("T-1", kapok)
    expect cy.send(stale) fails e and e.code == "changed_elsewhere"
    receive(cy, id)
  })
}

test "on a closed or expired want, a verdict leaves the warnings of a collected or a missed sample"
    with test_tabs {
  set_time_limit(120s)
  verdict = each(Verdict.received, :rejected)
  play(() => {
    (cy, ann) = (joined("cy"), joined("ann"))
    by_monday = Terms { ..terms("Leaves"), last_day: march(1) }
    (leaves, climb) = (cy.send(Server.wants.post(by_monday)), post_climb(ann, "T-1"))
    id = promise(ann, climb, leaves)
    wait(24h)
    amend(cy, leaves, Terms { ..by_monday, minutes_each: 15, instructions: "Keep dry" })
    cy.send(Server.wants.set_closed(leaves, true))
    correct_species_by_admin("T-1", kapok)
    disable("ann")
    expect warnings_shown(cy, climb).size == 5
    cy.send(giving(cy, id, verdict, "Noted"))
    expect warnings_shown(cy, climb).join(" ")
      == if verdict == :received { "This tree is now on record as Ceiba pentandra." } else { "" }
  })
}

test "of a verdict and the undoing of its report, sent at once, just one succeeds" {
  set_time_limit(120s)
  play(() => {
    (cy, ann) = (joined("cy"), joined("ann"))
    leaves = post_want(cy, "Leaves")
    id = promise(ann, post_climb(ann, "T-1"), leaves)
    mark(ann, id, :collected)
    receiving = giving(cy, id, :received)
    undoing = undoing_report(id, :collected)
    is_received = wins_race(cy.new_call(receiving), ann.new_call(undoing))
    expect progress(cy, leaves)
      == if is_received {
        "1 received, 0 collected, 0 promised, 2 to find"
      } else {
        "0 collected, 1 promised, 2 to find"
      }
  })
}

// ## Undoing

test "a rejection is undone once its tree is free, and the sample is as it was" {
  play(() => {
    (cy, ann) = (joined("cy"), joined("ann"))
    (leaves, climb) = (post_want(cy, "Leaves", trees: 2), post_climb(ann, "T-1"))
    id = promise(ann, climb, leaves)
    mark(ann, id, :collected, note: "Bag 14")
    reject(cy, id, "Mouldy")
    again = promise(ann, climb, leaves)
    expect undo_verdict(cy, id) fails e and e.message.contains("it only counts once")
    ann.send(Server.promises.withdraw(again))
    for other in [copy ann, joined("di", :staff), signed_in("admin")] {
      expect undo_verdict(other, id) fails e and e.kind is :forbidden
    }

    undo_verdict(cy, id)
    sample = sample_as_shown(cy, id)
    expect (sample.status, sample.note) == (:collected, "Bag 14")
    expect sample.verdict is none and sample.bench_note == ""
    expect progress(cy, leaves) == "1 collected, 0 promised, 1 to find"
      and free_minutes(ann, climb) == 20
    expect undo_verdict(cy, id) fails e and e.message == "This sample has no verdict."
  })
}

test "undoing a rejection is stopped by a taken place or a renaming, but not by other changes" {
  play(() => {
    (cy, ann, bo) = (joined("cy"), joined("ann"), joined("bo"))
    (leaves, climb) = (post_want(cy, "Leaves", trees: 1), post_climb(ann, "T-1", day: 2))
    id = promise(ann, climb, leaves)
    wait(24h)
    mark(ann, id, :collected)
    reject(cy, id, "Mouldy")
    rival = promise(bo, post_climb(bo, "T-2", day: 2), leaves)
    expect undo_verdict(cy, id) fails e and e.message.contains("all the trees that it needs")
    bo.send(Server.promises.withdraw(rival))
    amend(cy, leaves, Terms {
      ..terms("Leaves", trees: 1, minutes: 15),
      last_day: march(2),
      instructions: "Keep dry",
    })

    cy.send(Server.wants.set_closed(leaves, true))
    disable("ann")
    wait(24h)
    undo_verdict(cy, id)
    expect progress(cy, leaves) == "1 collected, 0 promised, 0 to find"
    expect cy.send(Server.climbs.get(climb)).promises.map(it => it.minutes) == [10]
      and free_minutes(cy, climb) == 20

    reject(cy, id, "Mouldy")
    for sample in ["Bark", "Leaves"] { amend(cy, leaves, terms(sample, trees: 1)) }
    expect undo_verdict(cy, id) fails e and e.message.contains("a different sample")
  })
}

test "if a tree turns out to be another species, its receipt can be undone but not its rejection" {
  play(() => {
    (cy, ann) = (joined("cy"), joined("ann"))
    id = promise(ann, post_climb(ann, "T-1"), post_want(cy, "Leaves"))
    mark(ann, id, :collected)
    receive(cy, id)
    correct_species_by_admin("T-1", kapok)
    undo_verdict(cy, id)
    reject(cy, id, "Not a fig")
    expect undo_verdict(cy, id) fails e and e.message == "This want is for another species."
  })
}

test "a late undo doesn't erase a newer verdict, and a late verdict doesn't follow an undo" {
  play(() => {
    (cy, ann) = (joined("cy"), joined("ann"))
    id = promise(ann, post_climb(ann, "T-1"), post_want(cy, "Leaves"))
    mark(ann, id, :collected)
    late_verdict = giving(cy, id, :received)
    receive(cy, id)
    late_undo = undoing_verdict(cy, id)
    undo_verdict(cy, id)
    expect cy.send(late_verdict) fails e and e.code == "changed_elsewhere"
    receive(cy, id)
    expect cy.send(late_undo) fails e and e.code == "changed_elsewhere"
  })
}

test "of an undone rejection and a promise of its tree, sent at once, just one succeeds" {
  set_time_limit(120s)
  play(() => {
    (cy, ann, bo) = (joined("cy"), joined("ann"), joined("bo"))
    leaves = post_want(cy, "Leaves")
    id = promise(bo, post_climb(bo, "T-2"), leaves)
    mark(bo, id, :collected)
    reject(cy, id, "Mouldy")
    (undoing, rival) = (undoing_verdict(cy, id), promising(ann, post_climb(ann, "T-2"), leaves))
    replies = race([cy.new_call(undoing), ann.new_call(rival)])
    expect replies.count(is_accepted) == 1
    expect replies.count(reply => reply.contains("it only counts once")) == 1
    expect progress(cy, leaves)
      == if is_accepted(replies[0]) {
        "1 collected, 0 promised, 2 to find"
      } else {
        "0 collected, 1 promised, 2 to find"
      }
  })
}

// ## Receiving all

test "receiving all takes just those that were shown, or none if one has changed" {
  change = each(0..4)
  play(() => {
    (cy, ann) = (joined("cy"), joined("ann"))
    leaves = post_want(cy, "Leaves")
    ids = ["T-1", "T-2", "T-3"].map(tag => promise(ann, post_climb(ann, tag), leaves))
    for id in ids[..2] { mark(ann, id, :collected) }
    shown = receiving_all(cy, ids[..2])
    expect signed_in("admin").send(shown) fails e and e.kind is :forbidden
    match change {
      0 => mark(ann, ids[2], :collected)
      1 => undo_report(ann, ids[1], :collected)
      2 => reject(cy, ids[1], "Mouldy")
      else => correct_species_by_admin("T-2", kapok)
    }

    if change == 0 {
      cy.send(shown)
      expect progress(cy, leaves) == "2 received, 1 collected, 0 promised, 0 to find"
    } else {
      expect cy.send(shown) fails e and e.code == "changed_elsewhere"
      expect ids.all(id => sample_as_shown(cy, id).verdict != :received)
    }
  })
}

test "receiving all refuses a sample that doesn't qualify, or is someone else's" {
  play(() => {
    (cy, ann) = (joined("cy"), joined("ann"))
    leaves = post_want(cy, "Leaves", trees: 5)
    ids = List.filled_by(5, i => promise(ann, post_climb(ann, "{i}"), leaves))
    anns = promise(ann, post_climb(ann, "0"), post_want(ann, "Bark"))
    for id in [ids[0], ids[1], ids[2], anns] { mark(ann, id, :collected) }
    reject(cy, ids[1], "Mouldy")
    correct_species_by_admin("2", kapok)
    mark(ann, ids[3], :missed)
    wait(24h)
    for id in ids[1..] {
      expect cy.send(receiving_all(cy, [ids[0], id])) fails e and e.kind is :invalid
    }

    expect cy.send(receiving_all(cy, [ids[0], anns])) fails e and e.kind is :forbidden
    expect progress(cy, leaves) == "2 collected, 1 promised, 2 to find"
  })
}

test "receiving all is saved whole and once, through crashes, a failing disk and a restart" {
  set_time_limit(120s)
  play(() => {
    (cy, ann) = (joined("cy"), joined("ann"))
    leaves = post_want(cy, "Leaves", trees: 2)
    ids = ["T-1", "T-2"].map(tag => promise(ann, post_climb(ann, tag), leaves))
    for id in ids { mark(ann, id, :collected) }
    (same_call, receiving) = (cy.with_header("idempotency-key", "first"), receiving_all(cy, ids))
    _ = simulate(() => same_call.post_call(receiving))
    same_call.send(receiving)
    kill()
    start([])
    expect progress(cy, leaves) == "2 received, 0 collected, 0 promised, 0 to find"
  })
}
