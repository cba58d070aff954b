// Correcting the tree on a climb. These call the server directly, whatever the page offers.
import calls { Edit }
import server/scenarios { TestClient, anonymous, kill, start, wait }
import ./account { joined, signed_in }
import ./climbs
import ./main { play }
import ./people { invited }
import ./records { Plan, Terms, Tree, Verdict }
import ./sample_sheet
import ./scenes {
  amend, correct_tree, correcting, fig, free_minutes, giving, kapok, march, mark, offers,
  post_climb, post_want, progress, promise, receive, receiving_all, sample_as_shown, terms,
  tree_as_shown, undo, undo_verdict,
}
import ./trees
import ./wants

with scenarios

// Cy wants leaves from two figs, and Ann has promised them on today's climb of T-41.
pub data Mistake { cy: TestClient, ann: TestClient, leaves: Text, climb: Text, sample: Text }

pub fn set_up() -> Mistake {
  (cy, ann) = (joined("cy"), joined("ann"))
  (leaves, climb) = (post_want(cy, "Leaves", trees: 2), post_climb(ann, "T-41"))
  sample = promise(ann, climb, leaves)
  Mistake { cy, ann, leaves, climb, sample }
}

fn tags_on_record(member: TestClient) -> List<Text> {
  member.send(Server.trees.list()).map(tree => tree.tag)
}

test "a past climb is corrected with its collected sample, and the wrong tree is forgotten" {
  play(() => {
    Mistake { cy, ann, leaves, climb, sample } = set_up()
    mark(ann, sample, :collected, note: "Bag 14")
    wait(24h)
    correct_tree(ann, climb, "T-14")
    if each(false, true) {
      kill()
      start([])
    }

    expect progress(cy, leaves) == "1 collected, 0 promised, 1 to find"
    expect cy.send(Server.sample_sheet.of_want(leaves)).lines()[1..]
      == ["T-14,Ficus insipida,2027-03-01,ann,collected,Bag 14,,,"]
    expect free_minutes(ann, climb) == 20 and tags_on_record(ann) == ["T-14"]
  })
}

test "a climb is corrected to a tree on record by any spelling, but only as its species" {
  play(() => {
    (Mistake { ann, climb, .. }, bo) = (set_up(), joined("bo"))
    bos = post_climb(bo, "T-14")
    expect correct_tree(ann, climb, "T-14", species: kapok) fails e
      and e.message.starts_with("Tree T-14 is on record as Ficus insipida.")
    expect tree_as_shown(ann, climb).tag == "T-41"
    expect ann.send(correcting(ann, climb, "t 014")) == Tree { tag: "T-14", species: fig }
    expect tree_as_shown(ann, climb) == Tree { tag: "T-14", species: fig }
    expect ann.send(Server.trees.get("T-14")).climbs.map(it => it.climb.id) == [climb, bos]
  })
}

test "the old tree's other climbs stay, and are offered what it no longer gives" {
  play(() => {
    (Mistake { ann, climb, .. }, bo) = (set_up(), joined("bo"))
    bos = post_climb(bo, "T-41")
    expect offers(bo, bos) == []
    correct_tree(ann, climb, "T-14")
    expect tree_as_shown(bo, bos).tag == "T-41" and offers(bo, bos) == ["Leaves: 1"]
    expect offers(bo, post_climb(bo, "T-14")) == [] and offers(ann, climb) == []
  })
}

test "a sample of the wrong species still counts, with a warning, and the offers are the new tree's" {
  play(() => {
    Mistake { cy, ann, leaves, climb, sample } = set_up()
    _ = cy.send(Server.wants.post(Terms { ..terms("Bark", trees: 1), species: kapok }))
    correct_tree(ann, climb, "C-7", species: kapok)
    expect progress(cy, leaves) == "0 collected, 1 promised, 1 to find"
    expect sample_as_shown(cy, sample).warnings
      == ["This tree is now on record as Ceiba pentandra."]
    expect offers(ann, climb) == ["Bark: 1"]
  })
}

test "a planned climb keeps its plan, and a promise the terms that it was made under" {
  play(() => {
    Mistake { cy, ann, leaves, climb, .. } = set_up()
    plan = Plan { day: march(5), spare_minutes: 45, note: "Rig from the east" }
    _ = ann.send(
      Server.climbs.change(climb, Edit.of(Plan { day: march(1), spare_minutes: 30 }, plan))
    )
    amend(cy, leaves, Terms { ..terms("Leaves", trees: 1, minutes: 25), instructions: "Keep dry" })
    cy.send(Server.wants.set_closed(leaves, true))
    before = ann.send(Server.climbs.get(climb))
    correct_tree(ann, climb, "T-14")
    after = ann.send(Server.climbs.get(climb))
    expect after.climb.plan == plan and after.climb.free_minutes == 35
    expect after.promises == before.promises
    expect after.promises.map(it => (it.minutes, it.earlier_instructions)) == [(10, some(""))]
  })
}

test "only its climber corrects a climb's tree" {
  play(() => {
    Mistake { cy, ann, climb, .. } = set_up()
    correction = correcting(ann, climb, "T-14")
    for other in [joined("bo"), cy, invited("di", :staff).0, signed_in("admin")] {
      expect other.send(correction) fails e and e.kind is :forbidden
    }

    expect anonymous().send(correction) fails e and e.kind is :signed_out
    expect tags_on_record(ann) == ["T-41"]
  })
}

test "giving the climb's own tree changes nothing, and is no way to change its species" {
  play(() => {
    Mistake { cy, ann, climb, sample, .. } = set_up()
    mark(ann, sample, :collected)
    receiving = giving(cy, sample, :received)
    correct_tree(ann, climb, "t041", species: "ficus  INSIPIDA")
    expect correct_tree(ann, climb, "T-41", species: kapok) fails e and e.field == "species"
    expect tree_as_shown(ann, climb) == Tree { tag: "T-41", species: fig }
    cy.send(receiving)
  })
}

test "a correction stops a verdict from an older screen, and a verdict stops a correction" {
  verdict = each(Verdict.received, :rejected)
  play(() => {
    Mistake { cy, ann, climb, sample, .. } = set_up()
    mark(ann, sample, :collected)
    stale = [giving(cy, sample, verdict, "Noted"), receiving_all(cy, [sample])]
    for tag in ["T-14", "T-41", "T-14"] {
      correct_tree(ann, climb, tag)
      for call in stale {
        expect cy.send(call) fails e and e.code == "changed_elsewhere"
      }
    }

    cy.send(giving(cy, sample, verdict, "Noted"))
    for tag in ["T-15", "T-14"] {
      expect correct_tree(ann, climb, tag) fails e and e.message.contains("has a verdict")
    }

    expect tags_on_record(ann) == ["T-14"] and sample_as_shown(cy, sample).tag == "T-14"
    undo_verdict(cy, sample)
    correct_tree(ann, climb, "T-15")
    expect tags_on_record(ann) == ["T-15"] and sample_as_shown(cy, sample).tag == "T-15"
  })
}

test "a correction that would count a tree twice is refused whole, until one sample is missed" {
  play(() => {
    (Mistake { cy, ann, leaves, climb, sample }, bo) = (set_up(), joined("bo"))
    bark = post_want(cy, "Bark")
    anns = promise(ann, climb, bark)
    bos = promise(bo, post_climb(bo, each("T-14", "t014")), bark)
    if each(false, true) {
      mark(bo, bos, :collected)
      receive(cy, bos)
    }

    before = sample_as_shown(cy, sample)
    expect correct_tree(ann, climb, "T-14") fails e
      and e.message.starts_with("That tree already counts toward “Bark”")
    expect sample_as_shown(cy, sample) == before and before.tag == "T-41"

    mark(ann, anns, :missed)
    correct_tree(ann, climb, "T-14")
    expect progress(cy, leaves) == "0 collected, 1 promised, 1 to find"
    expect undo(ann, anns, :missed) fails e and e.message.contains("it only counts once")
  })
}

test "a late correction doesn't undo a newer one" {
  play(() => {
    Mistake { ann, climb, .. } = set_up()
    late = correcting(ann, climb, "T-14")
    correct_tree(ann, climb, "T-15")
    expect ann.send(late) fails e and e.code == "changed_elsewhere"
    expect tags_on_record(ann) == ["T-15"]
  })
}
