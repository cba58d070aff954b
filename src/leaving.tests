// What the board does while an account is disabled, and once it's enabled again.
import test_tabs { css }
import server/scenarios { wait }
import ./climbs
import ./main { play }
import ./people
import ./promises
import ./sample_sheet
import ./scene_users { disable, enable, id_of, joined, signed_in }
import ./scenes {
  mark, offers, post_climb, post_want, progress, promise, promising, race, undo_report,
  warnings_shown,
}
import ./wants

with scenarios

const researcher_left = "The researcher has left the station."
const climber_left = "The climber has left the station."

// ## A researcher who has left

test "their want isn't offered, listed or counted as open, and can't be promised" with test_tabs {
  play(() => {
    (cy, ann, bo) = (joined("cy"), joined("ann"), joined("bo"))
    (leaves, bos) = (post_want(cy, "Leaves"), post_climb(bo, "T-2"))
    _ = promise(ann, post_climb(ann, "T-1"), leaves)
    from_earlier_screen = promising(bo, bos, leaves)
    disable("cy")
    expect offers(bo, bos) == []
    expect bo.send(from_earlier_screen) fails e and e.message == researcher_left

    tab = bo.open_tab("/")
    expect tab.texts(css(".totals dd")) == ["2", "50", "0", "0"]
    expect tab.count(css(".want, .fit")) == 0
    tab.visit("/trees")
    expect tab.texts(css("tbody td:nth-child(3)")) == ["0", "0"]
    tab.visit("/trees/T-2")
    expect tab.count(css(".want, .fit")) == 0
    tab.visit("/wants")
    expect tab.count(css(".want")) == 0
    tab.click("Finished")
    expect tab.texts(css(".want .badge")) == ["Researcher has left"]
    tab.visit("/wants/{leaves}")
    expect tab.texts(css("h1")) == ["Leaves Researcher has left"]
    expect tab.count(css("#candidates")) == 0
  })
}

test "a promise to them has a warning until it's reported, and can be withdrawn" with test_tabs {
  play(() => {
    (cy, ann) = (joined("cy"), joined("ann"))
    (leaves, climb) = (post_want(cy, "Leaves"), post_climb(ann, "T-1"))
    (kept, dropped) = (promise(ann, climb, leaves), promise(ann, post_climb(ann, "T-2"), leaves))
    disable("cy")
    expect warnings_shown(ann, climb) == [researcher_left]
    mark(ann, kept, :collected)
    ann.send(Server.promises.withdraw(dropped))
    expect warnings_shown(ann, climb) == []
    expect ann.send(Server.sample_sheet.of_want(leaves)).lines()[1..]
      == ["T-1,Ficus insipida,2027-03-01,ann,collected,,,,"]
  })
}

test "enabling them reopens their wants, apart from one that they had closed" with test_tabs {
  play(() => {
    (cy, ann, bo) = (joined("cy"), joined("ann"), joined("bo"))
    (leaves, bark) = (post_want(cy, "Leaves"), post_want(cy, "Bark"))
    mark(ann, promise(ann, post_climb(ann, "T-1"), leaves), :collected)
    cy.send(Server.wants.set_closed(bark, true))
    disable("cy")
    tab = bo.open_tab("/wants/{bark}")
    expect tab.texts(css("h1")) == ["Bark Researcher has left"]
    enable("cy")
    expect offers(bo, post_climb(bo, "T-2")) == ["Leaves: 2"]
    tab.reload()
    expect tab.texts(css("h1")) == ["Bark Closed"]
  })
}

test "a miss of their want can only be undone once they're enabled" {
  play(() => {
    (cy, ann) = (joined("cy"), joined("ann"))
    leaves = post_want(cy, "Leaves")
    id = promise(ann, post_climb(ann, "T-1"), leaves)
    mark(ann, id, :missed)
    disable("cy")
    expect undo_report(ann, id, :missed) fails e and e.message == researcher_left
    enable("cy")
    undo_report(ann, id, :missed)
    expect progress(ann, leaves) == "0 collected, 1 promised, 2 to find"
  })
}

test "a promise that races with their leaving is refused, or else stands with its warning" {
  set_time_limit(120s)
  play(() => {
    (cy, ann, admin) = (joined("cy"), joined("ann"), signed_in("admin"))
    climb = post_climb(ann, "T-1")
    making = promising(ann, climb, post_want(cy, "Leaves"))
    disabling = Server.people.set_disabled(id_of(admin, "cy"), true)
    reply = copy race([ann.new_call(making), admin.new_call(disabling)])[0]
    saved = ann.send(Server.climbs.get(climb)).promises
    expect if reply.status() == 200 {
      saved.map(it => it.warnings) == [[researcher_left]]
    } else {
      reply.contains(researcher_left) and saved.is_empty()
    }
  })
}

// ## A climber who has left

test "their climb isn't listed as planned and offers nothing, until they're enabled"
    with test_tabs {
  play(() => {
    (cy, ann) = (joined("cy"), joined("ann"))
    (leaves, bark) = (post_want(cy, "Leaves", trees: 2), post_want(cy, "Bark", trees: 2))
    climb = post_climb(ann, "T-1", day: 2)
    _ = promise(ann, climb, leaves)
    tab = cy.open_tab("/")
    for is_away in [true, false] {
      if is_away { disable("ann") } else { enable("ann") }
      listed = if is_away { 0 } else { 1 }
      for address in ["/trees/T-1", "/wants/{bark}", "/"] {
        tab.visit(address)
        expect tab.count(css(".climb")) == listed
      }

      expect tab.texts(css(".totals dd")) == ["{listed}", "{20 * listed}", "2", "3"]
      tab.visit("/climbs/{climb}")
      expect tab.has_text(css("h1"), "Climber has left") == is_away
      expect tab.count(css("#offers")) == listed and offers(cy, climb).size == listed
    }
  })
}

test "their tree stays on record, with its past climbs" with test_tabs {
  play(() => {
    (cy, ann) = (joined("cy"), joined("ann"))
    for (tag, day) in [("T-1", 1), ("T-1", 2), ("T-1", 5), ("T-2", 5)] {
      _ = post_climb(ann, tag, day: day)
    }

    wait(24h)
    disable("ann")
    tab = cy.open_tab("/trees")
    expect tab.texts(css("tbody tr"))
      == ["T-1 Ficus insipida 0 1 Mar 1, 2027", "T-2 Ficus insipida 0 0"]
    tab.visit("/trees/T-1")
    expect tab.texts(css(".days h3")) == ["Yesterday, Mar 1"]
    tab.visit("/trees/T-2")
    expect tab.is_visible("Nobody is planning to climb this tree.")
  })
}

test "their promise stands and counts, with a warning, and nobody else can withdraw it"
    with test_tabs {
  play(() => {
    (cy, ann, bo) = (joined("cy"), joined("ann"), joined("bo"))
    (leaves, _) = (post_want(cy, "Leaves", trees: 2), post_want(cy, "Bark", trees: 2))
    climb = post_climb(ann, "T-1", day: 2)
    id = promise(ann, climb, leaves)
    disable("ann")
    expect progress(cy, leaves) == "0 collected, 1 promised, 1 to find"
    expect warnings_shown(cy, climb) == [climber_left]
    expect offers(bo, post_climb(bo, "T-1")) == ["Bark: 2"]
    for other in [cy, signed_in("admin")] {
      expect other.send(Server.promises.withdraw(id)) fails e and e.kind is :forbidden
    }

    disable("cy")
    expect warnings_shown(bo, climb) == [climber_left, researcher_left]
    for name in ["ann", "cy"] { enable(name) }
    expect warnings_shown(bo, climb) == []
  })
}
