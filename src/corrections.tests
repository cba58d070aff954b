// Correcting the tree on a climb.
import calls { Edit }
import test_tabs { BrowserTab, css }
import server/backend
import server/saved_state
import server/scenarios { TestClient, anonymous, becomes_true, kill, start, wait }
import ../share/naming
import ../share/samples { Verdict }
import ./climbs
import ./main { play }
import ./records { Plan, Terms, Tree, Want }
import ./sample_sheet
import ./scene_users { joined, signed_in }
import ./scenes {
  amend, correct_species_by_admin, correct_tree, correcting, fig, free_minutes, giving, kapok,
  march, mark, offers, post_climb, post_want, progress, promise, promising, receive, receiving_all,
  sample_as_shown, terms, tree_as_shown, undo_report, undo_verdict, warnings_shown, wins_race,
}
import ./trees
import ./wants

with scenarios

// Cy wants leaves from two figs, and Ann has promised them on today's climb of T-41.
data Mistake { cy: TestClient, ann: TestClient, leaves: Text, climb: Text, sample: Text }

fn set_up() -> Mistake {
  (cy, ann) = (joined("cy"), joined("ann"))
  (leaves, climb) = (post_want(cy, "Leaves", trees: 2), post_climb(ann, "T-41"))
  sample = promise(ann, climb, leaves)
  Mistake { cy, ann, leaves, climb, sample }
}

fn tags_on_record(member: TestClient) -> List<Text> {
  member.send(Server.trees.list()).map(tree => tree.tag)
}

test "a past climb is corrected with its collected sample, and the wrong tree is forgotten" {
  play(() => {
    Mistake { cy, ann, leaves, climb, sample } = set_up()
    mark(ann, sample, :collected, note: "Bag 14")
    wait(24h)
    correct_tree(ann, climb, "T-14")
    if each(false, true) {
      kill()
      start([])
    }

    expect progress(cy, leaves) == "1 collected, 0 promised, 1 to find"
    expect cy.send(Server.sample_sheet.of_want(leaves)).lines()[1..]
      == ["T-14,Ficus insipida,2027-03-01,ann,collected,Bag 14,,,"]
    expect free_minutes(ann, climb) == 20 and tags_on_record(ann) == ["T-14"]
  })
}

test "a climb is corrected to a tree on record by any spelling, but only as its species" {
  play(() => {
    (Mistake { ann, climb, .. }, bo) = (set_up(), joined("bo"))
    bos = post_climb(bo, "T-14")
    expect correct_tree(ann, climb, "T-14", species: kapok) fails e
      and e.message.starts_with("Tree T-14 is on record as Ficus insipida.")
    expect tree_as_shown(ann, climb).tag == "T-41"
    expect ann.send(correcting(ann, climb, "t 014")) == Tree { tag: "T-14", species: fig }
    expect tree_as_shown(ann, climb) == Tree { tag: "T-14", species: fig }
    expect ann.send(Server.trees.get("T-14")).climbs.map(it => it.climb.id) == [climb, bos]
  })
}

test "the old tree's other climbs stay, and are offered what it no longer gives" {
  play(() => {
    (Mistake { ann, climb, .. }, bo) = (set_up(), joined("bo"))
    bos = post_climb(bo, "T-41")
    expect offers(bo, bos) == []
    correct_tree(ann, climb, "T-14")
    expect tree_as_shown(bo, bos).tag == "T-41" and offers(bo, bos) == ["Leaves: 1"]
    expect offers(bo, post_climb(bo, "T-14")) == [] and offers(ann, climb) == []
  })
}

test "a sample of the wrong species still counts, with a warning, and the offers are the new tree's" {
  play(() => {
    Mistake { cy, ann, leaves, climb, sample } = set_up()
    _ = cy.send(Server.wants.post(Terms { ..terms("Bark", trees: 1), species: kapok }))
    correct_tree(ann, climb, "C-7", species: kapok)
    expect progress(cy, leaves) == "0 collected, 1 promised, 1 to find"
    expect sample_as_shown(cy, sample).warnings
      == ["This tree is now on record as Ceiba pentandra."]
    expect offers(ann, climb) == ["Bark: 1"]
  })
}

test "a planned climb keeps its plan, and a promise the terms that it was made under" {
  play(() => {
    Mistake { cy, ann, leaves, climb, .. } = set_up()
    plan = Plan { day: march(5), spare_minutes: 45, note: "Rig from the east" }
    _ = ann.send(
      Server.climbs.change(climb, Edit.of(Plan { day: march(1), spare_minutes: 30 }, plan))
    )
    amend(cy, leaves, Terms { ..terms("Leaves", trees: 1, minutes: 25), instructions: "Keep dry" })
    cy.send(Server.wants.set_closed(leaves, true))
    before = ann.send(Server.climbs.get(climb))
    correct_tree(ann, climb, "T-14")
    after = ann.send(Server.climbs.get(climb))
    expect after.climb.plan == plan and after.climb.free_minutes == 35
    expect after.promises == before.promises
    expect after.promises.map(it => (it.minutes, it.earlier_instructions)) == [(10, some(""))]
  })
}

test "only its climber corrects a climb's tree" {
  play(() => {
    Mistake { cy, ann, climb, .. } = set_up()
    correction = correcting(ann, climb, "T-14")
    for other in [joined("bo"), cy, joined("di", :staff), signed_in("admin")] {
      expect other.send(correction) fails e and e.kind is :forbidden
    }

    expect anonymous().send(correction) fails e and e.kind is :signed_out
    expect tags_on_record(ann) == ["T-41"]
  })
}

test "giving the climb's own tree changes nothing, and is no way to change its species" {
  play(() => {
    Mistake { cy, ann, climb, sample, .. } = set_up()
    mark(ann, sample, :collected)
    receiving = giving(cy, sample, :received)
    correct_tree(ann, climb, "t041", species: "ficus  INSIPIDA")
    expect correct_tree(ann, climb, "T-41", species: kapok) fails e and e.field == "species"
    expect tree_as_shown(ann, climb) == Tree { tag: "T-41", species: fig }
    cy.send(receiving)
  })
}

test "a correction stops a verdict from an older screen, and a verdict stops a correction" {
  verdict = each(Verdict.received, :rejected)
  play(() => {
    Mistake { cy, ann, climb, sample, .. } = set_up()
    mark(ann, sample, :collected)
    stale = [giving(cy, sample, verdict, "Noted"), receiving_all(cy, [sample])]
    for tag in ["T-14", "T-41", "T-14"] {
      correct_tree(ann, climb, tag)
      for call in stale {
        expect cy.send(call) fails e and e.code == "changed_elsewhere"
      }
    }

    cy.send(giving(cy, sample, verdict, "Noted"))
    for tag in ["T-15", "T-14"] {
      expect correct_tree(ann, climb, tag) fails e and e.message.contains("has a verdict")
    }

    expect tags_on_record(ann) == ["T-14"] and sample_as_shown(cy, sample).tag == "T-14"
    undo_verdict(cy, sample)
    correct_tree(ann, climb, "T-15")
    expect tags_on_record(ann) == ["T-15"] and sample_as_shown(cy, sample).tag == "T-15"
  })
}

test "a correction that would count a tree twice is refused whole, until one sample is missed" {
  play(() => {
    (Mistake { cy, ann, leaves, climb, sample }, bo) = (set_up(), joined("bo"))
    bark = post_want(cy, "Bark")
    anns = promise(ann, climb, bark)
    bos = promise(bo, post_climb(bo, each("T-14", "t014")), bark)
    if each(false, true) {
      mark(bo, bos, :collected)
      receive(cy, bos)
    }

    before = sample_as_shown(cy, sample)
    expect correct_tree(ann, climb, "T-14") fails e
      and e.message.starts_with("That tree already counts toward “Bark”")
    expect sample_as_shown(cy, sample) == before and before.tag == "T-41"

    mark(ann, anns, :missed)
    correct_tree(ann, climb, "T-14")
    expect progress(cy, leaves) == "0 collected, 1 promised, 1 to find"
    expect undo_report(ann, anns, :missed) fails e and e.message.contains("it only counts once")
  })
}

test "a late correction doesn't undo a newer one" {
  play(() => {
    Mistake { ann, climb, .. } = set_up()
    late = correcting(ann, climb, "T-14")
    correct_tree(ann, climb, "T-15")
    expect ann.send(late) fails e and e.code == "changed_elsewhere"
    expect tags_on_record(ann) == ["T-15"]
  })
}

test "a climb of a tree that's on record twice isn't corrected to its twin, and nor is a twin counted" {
  var db = State {}, tx = saved_state.fake_tx("ann", Moment.epoch())
  (ann, plan) = (backend.fake_user("ann"), Plan { day: march(1), spare_minutes: 30 })
  db.wants.insert("leaves", Want { researcher_id: "cy", terms: terms("Leaves") })
  for tag in ["1", "๑", "2"] { db.trees.insert(tag, Tree { tag, species: fig }) }
  for tree_id in ["๑", "2"] {
    db.climbs.insert(tree_id, Climb { climber_id: "ann", tree_id, plan, promised_minutes: 10 })
    db.promises.insert(tree_id, Promise {
      climb_id: tree_id,
      want_id: "leaves",
      tree_id,
      minutes: 10,
    })
  }

  (first, twin, other) =
    (db.trees.get("1") else never, db.trees.get("๑") else never, db.trees.get("2") else never)
  expect climbs.correct_tree(ann, edit db, edit tx, "๑", Edit.of(twin, first)) == twin
  expect db.climbs.get("๑")?.tree_id == "๑" and db.promises.get("๑")?.revision == 0
  expect climbs.correct_tree(
    ann,
    edit db,
    edit tx,
    "2",
    Edit.of(other, first),
  ) fails calls.CallError(e) and e.message.contains("it only counts once")
}

// ## At the same time

test "of a correction and a verdict, sent at once, just one succeeds" {
  set_time_limit(120s)
  play(() => {
    Mistake { cy, ann, climb, sample, .. } = set_up()
    mark(ann, sample, :collected)
    (correction, rival) = (correcting(ann, climb, "T-14"), giving(cy, sample, :received))
    is_corrected = wins_race(ann.new_call(correction), cy.new_call(rival))
    shown = sample_as_shown(cy, sample)
    expect shown.tag == if is_corrected { "T-14" } else { "T-41" }
    expect (shown.verdict is none) == is_corrected
  })
}

test "of a correction to a tree and a promise of it, sent at once, just one succeeds" {
  set_time_limit(120s)
  play(() => {
    (Mistake { cy, ann, leaves, climb, .. }, bo) = (set_up(), joined("bo"))
    rival = promising(bo, post_climb(bo, "T-14"), leaves)
    is_corrected = wins_race(ann.new_call(correcting(ann, climb, "T-14")), bo.new_call(rival))
    expect cy.send(Server.wants.get(leaves)).samples.map(it => "{it.climber} {it.tag}").join(", ")
      == if is_corrected { "ann T-14" } else { "ann T-41, bo T-14" }
  })
}

test "a correction is saved whole and once, through crashes, a failing disk and a restart" {
  set_time_limit(120s)
  play(() => {
    Mistake { cy, ann, climb, sample, .. } = set_up()
    (same_call, correction) =
      (ann.with_header("idempotency-key", "first"), correcting(ann, climb, "T-14"))
    _ = simulate(() => same_call.post_call(correction))
    _ = same_call.send(correction)
    kill()
    start([])
    shown = sample_as_shown(cy, sample)
    expect (shown.tag, shown.revision) == ("T-14", 1) and tags_on_record(ann) == ["T-14"]
  })
}

// ## Through the page

test "every screen and the printed list show the corrected tree, and a miss stays as it was"
    with test_tabs {
  set_time_limit(120s)
  play(() => {
    Mistake { cy, ann, leaves, climb, .. } = set_up()
    moss = post_want(cy, "Moss", trees: 1)
    mark(ann, promise(ann, climb, moss), :missed, note: "Wasps")
    tab = ann.open_tab("/climbs/{climb}")
    tab.click("Correct tree")
    expect (tab.value("Tree tag"), tab.value("Species")) == ("T-41", fig)
    tab.type("Tree tag", "T-14")
    expect tab.value("Species") == ""
    tab.type("Species", fig)
    tab.press("tab")
    tab.click("Save")
    expect tab.count(css("dialog")) == 0
    for is_printing in [true, false] {
      tab.set_printing(is_printing)
      expect tab.texts(css("h1")) == ["T-14 Ficus insipida"]
      expect tab.texts(css(".gauge p")) == ["20 of 30 spare minutes free"]
      expect tab.texts(css("#promises .badge, #promises .instructions"))
        == ["Promised", "Missed", "Wasps"]
      expect tab.is_visible("Correct tree") != is_printing
    }

    tab.click("About this tree")
    for address in ["/trees/T-14", "/", "/climbs", "/trees", "/wants/{leaves}", "/wants/{moss}"] {
      if tab.address() != address { tab.visit(address) }
      expect tab.screen().contains("T-14") and not tab.screen().contains("T-41")
    }

    expect tab.texts(css("tbody tr")) == ["T-14 Missed Mar 1, 2027 ann Wasps"]
  })
}

test "the form suggests known trees and fills in their species, and a wrong species gets a warning"
    with test_tabs {
  set_time_limit(120s)
  play(() => {
    (Mistake { ann, climb, .. }, bo) = (set_up(), joined("bo"))
    _ = post_climb(bo, "C-7", species: kapok)
    tab = ann.open_tab("/climbs/{climb}")
    tab.click("Correct tree")
    tab.type("Tree tag", "c07")
    expect tab.value("Species") == kapok
    tab.type("Species", fig)
    tab.press("tab")
    tab.click("Save")
    expect tab.has_text(css(".field-error"), "Tree C-7 is on record as Ceiba pentandra.")
    tab.type("Tree tag", "c")
    tab.click(css("[role=option]", text: "C-7 {kapok}"))
    tab.click("Save")
    expect tab.texts(css("h1")) == ["C-7 Ceiba pentandra"]
    expect warnings_shown(bo, climb) == ["This tree is now on record as Ceiba pentandra."]
  })
}

const maxima = "Ficus maxima"

test "a typed species stays when staff correct the old tree's, and the first Save is stopped"
    with test_tabs {
  set_time_limit(120s)
  play(() => {
    Mistake { ann, climb, .. } = set_up()
    tab = ann.open_tab("/climbs/{climb}")
    tab.click("Correct tree")
    tab.type("Tree tag", "T-15")
    tab.type("Species", fig)
    tab.press("tab")
    correct_species_by_admin("T-41", maxima)
    if each(true, false) {
      expect becomes_true(15s, () => tab.texts(css("h1")) == ["T-41 Ficus maxima"])
    }

    expect (tab.value("Tree tag"), tab.value("Species")) == ("T-15", fig)
    tab.click("Save")
    expect tab.has_text(
      css("dialog .form-error"),
      "This climb's tree has changed, and is now T-41, Ficus maxima.",
    )
    expect tags_on_record(ann) == ["T-41"]
    tab.click("Save")
    expect tab.count(css("dialog")) == 0 and tab.texts(css("h1")) == ["T-15 Ficus insipida"]
  })
}

test "each change to the climb's tree stops one Save, which says what the tree is now"
    with test_tabs {
  set_time_limit(120s)
  play(() => {
    Mistake { ann, climb, .. } = set_up()
    tab = ann.open_tab("/climbs/{climb}")
    tab.click("Correct tree")
    tab.type("Tree tag", "T-15")
    tab.type("Species", fig)
    tab.press("tab")
    for species in [maxima, kapok] {
      correct_species_by_admin("T-41", species)
      tab.click("Save")
      expect tab.has_text(css("dialog .form-error"), "is now T-41, {species}")
      expect (tab.value("Tree tag"), tab.value("Species")) == ("T-15", fig)
    }

    tab.click("Save")
    expect tree_as_shown(ann, climb) == Tree { tag: "T-15", species: fig }
  })
}

// Each of these leaves at least one field as it began.
type Entry = nothing | own_species | other_species | own_tag | new_tree | known_tree | suggestion

fn enter(tab: BrowserTab, entry: Entry) {
  match entry {
    :nothing => return
    :own_tag => tab.type("Tree tag", "T-41")
    :own_species => tab.type("Species", fig)
    :other_species => tab.type("Species", "Inga edulis")
    :new_tree => {
      tab.type("Species", fig)
      tab.type("Tree tag", "T-15")
    }
    :known_tree => tab.type("Tree tag", "t16")
    :suggestion => {
      tab.press_in("Tree tag", "down")
      tab.click(css("[role=option]", text: "T-410 {fig}"))
    }
  }

  tab.press("tab")
}

test "a change to the climb's tree alters nothing that's been entered, and stops one Save"
    with test_tabs {
  set_time_limit(5m)
  (entry, is_by_staff) = (each(Entry.all), each(true, false))
  play(() => {
    Mistake { ann, climb, .. } = set_up()
    for tag in ["T-16", "T-410"] { _ = post_climb(ann, tag) }
    tab = ann.open_tab("/climbs/{climb}")
    tab.click("Correct tree")
    enter(tab, entry)
    entered = (tab.value("Tree tag"), tab.value("Species"))
    if is_by_staff {
      correct_species_by_admin("T-41", maxima)
    } else {
      correct_tree(ann, climb, "C-7", species: kapok)
    }

    changed = tree_as_shown(ann, climb)
    expect becomes_true(15s, () => tab.texts(css("h1")) == ["{changed.tag} {changed.species}"])

    // A form that hasn't been touched follows the change, and has nothing to stop.
    expect (tab.value("Tree tag"), tab.value("Species"))
      == if entry is :nothing { (changed.tag, changed.species) } else { entered }
    tab.click("Save")
    expect tree_as_shown(ann, climb) == changed
    expect tab.count(css("dialog")) == if entry is :nothing { 0 } else { 1 }
    if entry is :nothing { return }
    expect tab.has_text(css("dialog .form-error"), "This climb's tree has changed")
    expect (tab.value("Tree tag"), tab.value("Species")) == entered

    tab.click("Save")
    if entered.0 == "T-41" and is_by_staff {
      expect tab.has_text(css(".field-error"), "Tree T-41 is on record as Ficus maxima.")
    } else {
      saved = tree_as_shown(ann, climb)
      expect naming.tree_id(saved.tag) == naming.tree_id(entered.0) and saved.species == entered.1
    }
  })
}

test "only the climber has the button, and is told why a correction is refused" with test_tabs {
  set_time_limit(120s)
  play(() => {
    (Mistake { cy, ann, leaves, climb, sample }, bo) = (set_up(), joined("bo"))
    for other in [copy bo, copy cy, joined("di", :staff), signed_in("admin")] {
      expect not other.open_tab("/climbs/{climb}").is_visible("Correct tree")
    }

    _ = promise(bo, post_climb(bo, "T-14"), leaves)
    mark(ann, sample, :collected)
    wait(24h)
    tab = ann.open_tab("/climbs/{climb}")
    tab.click("Correct tree")
    for (tag, refusal) in [("--", "Enter the letters and digits"), ("T-14", "toward “Leaves”")] {
      tab.type("Tree tag", tag)
      tab.type("Species", fig)
      tab.press("tab")
      tab.click("Save")
      expect tab.has_text(css(".field-error"), refusal)
    }

    tab.type("Tree tag", "t041")
    tab.press("tab")
    tab.click("Save")
    expect tab.count(css("dialog")) == 0 and tab.texts(css("h1")) == ["T-41 Ficus insipida"]

    receive(cy, sample)
    tab.click("Correct tree")
    tab.type("Tree tag", "T-15")
    tab.type("Species", fig)
    tab.press("tab")
    tab.click("Save")
    expect tab.has_text(css("dialog .form-error"), "A sample from this climb has a verdict.")
    expect tab.texts(css("h1")) == ["T-41 Ficus insipida"]
  })
}

test "a researcher whose screen showed the old tree is stopped, and can then look again"
    with test_tabs {
  set_time_limit(120s)
  button = each("Mark received", "Receive all")
  play(() => {
    Mistake { cy, ann, leaves, climb, sample } = set_up()
    mark(ann, sample, :collected)
    tab = cy.open_tab("/wants/{leaves}")
    if button == "Mark received" { tab.click("Receive T-41") }
    correct_tree(ann, climb, "T-14")
    expect becomes_true(15s, () => tab.texts(css("tbody .tag")).has("T-14"))
    tab.click(button)
    expect sample_as_shown(cy, sample).verdict is none
    tab.click(button)
    expect sample_as_shown(cy, sample).verdict == :received
  })
}

test "all four buttons fit a phone, and a suggestion that hangs out of the dialog can be picked"
    with test_tabs {
  set_time_limit(120s)
  play(() => {
    Mistake { ann, climb, .. } = set_up()
    for number in 1..=7 { _ = post_climb(ann, "K-{number}", species: kapok) }
    tab = ann.open_tab("/climbs/{climb}")
    tab.resize(360, 740)
    buttons = tab.bounding_boxes(css("main > header button"))
    expect buttons.size == 4 and buttons.all(it => it.x + it.width <= 360.0)
    tab.click("Correct tree")
    tab.type("Tree tag", "K")
    tab.click(css("[role=option]", text: "K-7 {kapok}"))
    tab.click("Save")
    expect tab.texts(css("h1")) == ["K-7 Ceiba pentandra"]
  })
}
