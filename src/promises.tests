// These call the server directly, as anyone could, whatever their page offers.
import calls { Edit }
import test_tabs { css }
import server/scenarios { anonymous, kill, start, wait }
import ./main { play }
import ./records { Plan, Tree, Want }
import ./scene_users { joined, signed_in }
import ./scenes {
  amend, fig, free_minutes, kapok, march, mark, post_climb, post_want, progress, promise, promising,
  race, terms, undo_report, undoing_report, want_as_shown,
}
import ./wants
import ./climbs

with scenarios

test "a promise takes a place and minutes, and withdrawing it gives both back" {
  play(() => {
    (rae, ann) = (joined("rae"), joined("ann"))
    (leaves, climb) = (post_want(rae, "Leaves"), post_climb(ann, "1"))
    id = promise(ann, climb, leaves)
    expect progress(rae, leaves) == "0 collected, 1 promised, 2 to find"
      and free_minutes(ann, climb) == 20
    ann.send(Server.promises.withdraw(id))
    expect progress(rae, leaves) == "0 collected, 0 promised, 3 to find"
      and free_minutes(ann, climb) == 30
    expect ann.send(Server.promises.withdraw(id)) fails e
      and e.message == "That promise has been withdrawn."
  })
}

test "of four climbers who promise one tree at once, by four spellings, just one succeeds" {
  set_time_limit(120s)
  play(() => {
    rae = joined("rae")
    leaves = post_want(rae, "Leaves")
    climbers = ["ann", "bo", "cy", "di"].map(name => joined(name))
    tags = ["T-42", "t42", "T 042", "#T.42"]
    climbs = List.filled_by(4, i => post_climb(climbers[i], tags[i]))
    replies = race(List.filled_by(4, i => climbers[i].new_call(promising(rae, climbs[i], leaves))))
    expect replies.count(reply => reply.status() == 200) == 1
    expect replies.count(reply => reply.contains("it only counts once")) == 3
    expect progress(rae, leaves) == "0 collected, 1 promised, 2 to find"
  })
}

test "of three climbers who race for a want's two places, just two succeed" {
  set_time_limit(120s)
  play(() => {
    rae = joined("rae")
    leaves = post_want(rae, "Leaves", trees: 2)
    climbers = ["ann", "bo", "cy"].map(name => joined(name))
    climbs = List.filled_by(3, i => post_climb(climbers[i], "{i}"))
    replies = race(List.filled_by(3, i => climbers[i].new_call(promising(rae, climbs[i], leaves))))
    expect replies.count(reply => reply.contains("all the trees that it needs")) == 1
    expect progress(rae, leaves) == "0 collected, 2 promised, 0 to find"
  })
}

test "promises sent at once fill a climb's minutes exactly, and no further" {
  set_time_limit(120s)
  play(() => {
    (rae, ann) = (joined("rae"), joined("ann"))
    climb = post_climb(ann, "1", minutes: 30)
    requests = List.filled_by(4, i => promising(rae, climb, post_want(rae, "Sample {i}")))
    replies = race(requests.map(request => ann.new_call(request)))
    expect replies.count(reply => reply.status() == 200) == 3
    expect replies.count(reply => reply.contains("takes 10 min, and the climb has 0 min free")) == 1
  })
}

test "only the climber can make or withdraw a climb's promises" {
  play(() => {
    (rae, ann) = (joined("rae"), joined("ann"))
    (leaves, bark, climb) = (post_want(rae, "Leaves"), post_want(rae, "Bark"), post_climb(ann, "1"))
    (making, withdrawing) =
      (promising(rae, climb, bark), Server.promises.withdraw(promise(ann, climb, leaves)))
    for other in [rae, signed_in("admin")] {
      expect other.send(making) fails e and e.kind is :forbidden
      expect other.send(withdrawing) fails e and e.kind is :forbidden
    }

    expect anonymous().send(making) fails e and e.kind is :signed_out
    expect free_minutes(ann, climb) == 20
  })
}

test "a want takes only its own species, or any if it names none" {
  play(() => {
    (rae, ann) = (joined("rae"), joined("ann"))
    climb = post_climb(ann, "1", species: kapok)
    expect promise(ann, climb, post_want(rae, "Leaves")) fails e
      and e.message == "This want is for another species."
    _ = promise(ann, climb, rae.send(Server.wants.post(Terms { ..terms("Moss"), species: none })))
  })
}

test "a species that's pasted with a hidden character is the one that it looks like" {
  play(() => {
    (rae, ann) = (joined("rae"), joined("ann"))
    pasted =
      rae.send(Server.wants.post(Terms { ..terms("Leaves"), species: "Ficus insi\u{ad}pida" }))
    _ = promise(ann, post_climb(ann, "1"), pasted)
    _ = post_climb(ann, "1", species: "\u{200e}{fig}")
  })
}

test "nothing is promised after a want's last day, or once the climb's day has passed" {
  play(() => {
    (rae, ann) = (joined("rae"), joined("ann"))
    leaves = rae.send(Server.wants.post(Terms { ..terms("Leaves"), last_day: march(3) }))
    _ = promise(ann, post_climb(ann, "3", day: 3), leaves)
    expect promise(ann, post_climb(ann, "4", day: 4), leaves) fails e
      and e.message == "This climb comes after the want's last day."
    climb = post_climb(ann, "1")
    wait(24h)
    expect promise(ann, climb, leaves) fails e and e.message == "This climb's day has passed."
  })
}

test "a promise is saved once, through crashes, a failing disk and a restart" {
  set_time_limit(120s)
  play(() => {
    (rae, ann) = (joined("rae"), joined("ann"))
    (leaves, climb) = (post_want(rae, "Leaves"), post_climb(ann, "1"))
    (same_call, making) =
      (ann.with_header("idempotency-key", "first"), promising(ann, climb, leaves))
    _ = simulate(() => same_call.post_call(making))
    _ = same_call.send(making)
    kill()
    start([])
    expect progress(rae, leaves) == "0 collected, 1 promised, 2 to find"
      and free_minutes(ann, climb) == 20
    expect ann.send(making) fails e and e.message.contains("it only counts once")
  })
}

// ## Reports

test "a miss reopens the need, for the same tree too, and a collected tree stays counted" {
  play(() => {
    (rae, ann, bo) = (joined("rae"), joined("ann"), joined("bo"))
    (leaves, anns, bos) = (post_want(rae, "Leaves"), post_climb(ann, "1"), post_climb(bo, "1"))
    mark(ann, promise(ann, anns, leaves), :missed)
    expect progress(rae, leaves) == "0 collected, 0 promised, 3 to find"
      and free_minutes(ann, anns) == 30
    mark(bo, promise(bo, bos, leaves), :collected)
    expect progress(rae, leaves) == "1 collected, 0 promised, 2 to find"
      and free_minutes(bo, bos) == 20
    expect promise(ann, anns, leaves) fails e and e.message.contains("it only counts once")
  })
}

test "a sample is reported by its climber, once, and not before the day" {
  play(() => {
    (rae, ann) = (joined("rae"), joined("ann"))
    id = promise(ann, post_climb(ann, "1", day: 2), post_want(rae, "Leaves"))
    expect mark(ann, id, :collected) fails e and e.message.contains("hasn't come yet")
    wait(72h)
    expect mark(rae, id, :missed) fails e and e.kind is :forbidden
    mark(ann, id, :collected)
    refusal = "This sample has already been marked collected."
    expect mark(ann, id, :missed) fails e and e.message == refusal
    expect ann.send(Server.promises.withdraw(id)) fails e and e.message == refusal
    expect undo_report(signed_in("admin"), id, :collected) fails e and e.kind is :forbidden
    expect undo_report(ann, id, :missed) fails e and e.code == "changed_elsewhere"
    undo_report(ann, id, :collected)
    mark(ann, id, :missed)
  })
}

test "a miss can only be undone while its tree, its place and its minutes are free" {
  play(() => {
    (rae, ann, bo) = (joined("rae"), joined("ann"), joined("bo"))
    (leaves, climb) = (post_want(rae, "Leaves", trees: 1), post_climb(ann, "1", minutes: 15))
    id = promise(ann, climb, leaves)
    mark(ann, id, :missed)
    for (climber, climb_id, want_id, refusal) in [
      (copy bo, post_climb(bo, "1"), copy leaves, "it only counts once"),
      (copy bo, post_climb(bo, "2"), copy leaves, "all the trees that it needs"),
      (copy ann, copy climb, post_want(rae, "Bark"), "has 5 min free"),
    ] {
      rival = promise(climber, climb_id, want_id)
      expect undo_report(ann, id, :missed) fails e and e.message.contains(refusal)
      climber.send(Server.promises.withdraw(rival))
    }

    undo_report(ann, id, :missed)
    expect progress(rae, leaves) == "0 collected, 1 promised, 0 to find"
      and free_minutes(ann, climb) == 5
  })
}

test "a miss isn't undone once its want asks for something that wasn't promised" {
  play(() => {
    (rae, ann) = (joined("rae"), joined("ann"))
    climb = post_climb(ann, "1", minutes: 120)
    for (changed, refusal) in [
      (terms("Branch cores", minutes: 90), "a different sample"),
      (terms("Branch cores"), "a different sample"),
      (terms("Leaves", minutes: 90), "now says that this takes 90 min"),
      (terms("Leaves", minutes: 5), "now says that this takes 5 min"),
      (Terms { ..terms("Leaves"), species: kapok }, "another species"),
    ] {
      leaves = post_want(rae, "Leaves")
      id = promise(ann, climb, leaves)
      mark(ann, id, :missed)
      amend(rae, leaves, changed)
      expect undo_report(ann, id, :missed) fails e
        and e.kind is :invalid
        and e.message.contains(refusal)
      expect progress(rae, leaves) == "0 collected, 0 promised, 3 to find"
        and free_minutes(ann, climb) == 120
    }
  })
}

test "a miss can be undone if its want has only changed in other ways since the promise" {
  play(() => {
    (rae, ann) = (joined("rae"), joined("ann"))
    bark = post_want(rae, "Leaves")
    amend(rae, bark, terms("Bark"))
    id = promise(ann, post_climb(ann, "1"), bark)
    mark(ann, id, :missed)
    amend(rae, bark, Terms { ..terms("Bark", trees: 5), species: none, instructions: "Keep dry" })
    wait(48h)
    undo_report(ann, id, :missed)
    expect progress(rae, bark) == "0 collected, 1 promised, 4 to find"
  })
}

test "of an undo, a rival's promise and a change of sample sent at once, just one succeeds" {
  set_time_limit(120s)
  play(() => {
    (rae, ann, bo) = (joined("rae"), joined("ann"), joined("bo"))
    leaves = post_want(rae, "Leaves")
    id = promise(ann, post_climb(ann, "T-1"), leaves)
    mark(ann, id, :missed)
    undoing = undoing_report(id, :missed)
    rival = promising(bo, post_climb(bo, "t01"), leaves)
    renaming = Server.wants.change(leaves, Edit.of(terms("Leaves"), terms("Bark")))
    replies = race([ann.new_call(undoing), bo.new_call(rival), rae.new_call(renaming)])
    expect replies.count(reply => reply.status() == 200) == 1
    want = want_as_shown(rae, leaves)
    expect want.promised == if want.terms.sample == "Leaves" { 1 } else { 0 }
  })
}

// ## Trees that are on record twice

// An earlier release took these two spellings for two trees. Ann has a climb up each, with its id.
fn twice_recorded() -> State {
  var db = State {}
  db.wants.insert("leaves", Want { researcher_id: "rae", terms: terms("Leaves") })
  for tag in ["T-42", "T-๔๒"] {
    db.trees.insert(tag, Tree { tag, species: fig })
    plan = Plan { day: march(1), spare_minutes: 30 }
    db.climbs.insert(tag, Climb { climber_id: "ann", tree_id: tag, plan })
  }

  db
}

test "a tree that's on record twice still counts once, by a new promise or by an undo" {
  (first, second) = each(("T-42", "T-๔๒"), ("T-๔๒", "T-42"))
  var db = twice_recorded()
  missed = Promise { ..checked_promise(db, "ann", second, "leaves", march(1)), status: :missed }
  db.promises.insert("missed", missed)
  db.promises.insert("counted", checked_promise(db, "ann", first, "leaves", march(1)))
  expect checked_promise(db, "ann", second, "leaves", march(1)) fails e
    and e.message.contains("it only counts once")
  expect reclaim(edit db, "ann", missed) fails e and e.message.contains("it only counts once")
}

// ## Through the page

test "a climber reports on two promises, withdraws a third, and undoes a report" with test_tabs {
  play(() => {
    (rae, ann) = (joined("rae"), joined("ann"))
    climb = post_climb(ann, "1", minutes: 60)
    for (sample, minutes) in [("Leaves", 5), ("Bark", 10), ("Cores", 20)] {
      _ = promise(ann, climb, post_want(rae, sample, minutes: minutes))
    }

    tab = ann.open_tab("/climbs/{climb}")
    tab.click("Collected Leaves")
    tab.type("Where to find it (optional)", "Bag 14")
    tab.click("Mark collected")
    tab.click("Missed Bark")
    tab.click("Mark missed")
    tab.click("Withdraw Cores")
    expect tab.texts(css("#promises .about")) == ["Leaves 5 min · for rae", "Bark 10 min · for rae"]
    expect tab.texts(css("#promises .badge")) == ["Collected", "Missed"]
      and tab.is_visible("Bag 14")
    expect tab.texts(css("#offers strong")) == ["Bark", "Cores"]
    expect tab.texts(css(".gauge p")) == ["55 of 60 spare minutes free"]
    expect tab.count(css(".gauge .rope span")) == 1

    tab.click("Undo Bark")
    expect tab.texts(css("#promises .badge")) == ["Collected", "Promised"]
    expect tab.texts(css(".gauge p")) == ["45 of 60 spare minutes free"]
  })
}

test "a promise can't be reported before its day, and awaits a report after it" with test_tabs {
  play(() => {
    (rae, ann) = (joined("rae"), joined("ann"))
    climb = post_climb(ann, "1", day: 2)
    _ = promise(ann, climb, post_want(rae, "Leaves"))
    early = ann.open_tab("/climbs/{climb}")
    expect early.texts(css("#promises button")) == ["Withdraw"]
    early.close()
    wait(48h)
    late = rae.open_tab("/climbs/{climb}")
    expect late.texts(css("#promises .badge")) == ["Awaiting report"]
    expect late.count(css("#promises button")) == 0
  })
}

test "a missed promise says so if its want is now for another sample" with test_tabs {
  play(() => {
    (rae, ann) = (joined("rae"), joined("ann"))
    (leaves, climb) = (post_want(rae, "Leaves"), post_climb(ann, "1"))
    mark(ann, promise(ann, climb, leaves), :missed)
    amend(rae, leaves, terms("Bark", minutes: 25))
    tab = ann.open_tab("/climbs/{climb}")
    tab.click("Promise Bark")
    expect tab.texts(css("#promises .badge")) == ["Missed", "Promised"]
    expect tab.texts(css(".promise-missed .alert"))
      == ["This want was for a different sample when the promise was made."]
    expect tab.count(css(".promise-promised .alert")) == 0
    expect tab.texts(css(".gauge p")) == ["5 of 30 spare minutes free"]
  })
}

test "a climber is asked before an undo erases their note" with test_tabs {
  play(() => {
    ann = joined("ann")
    climb = post_climb(ann, "1")
    mark(ann, promise(ann, climb, post_want(ann, "Leaves")), :collected, note: "Bag 14")
    tab = ann.open_tab("/climbs/{climb}")
    tab.click("Undo Leaves")
    expect tab.is_visible("Your note will be erased: “Bag 14”")
    tab.click("Undo it")
    expect tab.texts(css("#promises .badge")) == ["Promised"]
  })
}

test "a climber is asked before they withdraw a promise whose day has passed" with test_tabs {
  play(() => {
    ann = joined("ann")
    climb = post_climb(ann, "1")
    _ = promise(ann, climb, post_want(ann, "Leaves"))
    wait(24h)
    tab = ann.open_tab("/climbs/{climb}")
    tab.click("Withdraw Leaves")
    expect tab.is_visible("This climb's day has passed, so you can't promise it again.")
    tab.click("Withdraw it")
    expect tab.is_visible("Nothing is promised on this climb.")
  })
}

test "no single press on a past climb's promises loses a promise or a note" with test_tabs {
  set_time_limit(120s)
  play(() => {
    ann = joined("ann")
    climb = post_climb(ann, "1")
    ids = ["Leaves", "Bark", "Moss"].map(sample => promise(ann, climb, post_want(ann, sample)))
    mark(ann, ids[1], :collected, note: "Bag 14")
    mark(ann, ids[2], :missed, note: "Wasps")
    wait(24h)
    tab = ann.open_tab("/climbs/{climb}")
    for row in 1..=3 {
      buttons: Text = "#promises li:nth-child({row}) button"
      expect tab.count(css(buttons)) > 0
      for button in 1..=tab.count(css(buttons)) {
        tab.click(css("{buttons}:nth-of-type({button})"))
        tab.press("escape")
        expect ann.send(Server.climbs.get(climb)).promises.map(it => it.note)
          == ["", "Bag 14", "Wasps"]
      }
    }
  })
}
