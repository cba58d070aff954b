// What happens to a promise when its want's instructions are rewritten.
import test_tabs { css }
import server/scenarios { TestClient }
import ./main { play }
import ./records { Terms }
import ./scene_users { joined }
import ./scenes {
  amend, free_minutes, mark, post_climb, promise, terms, undo_report, warnings_shown,
}
import ./wants

with scenarios

const rewritten = "The researcher has changed the instructions since this was promised."

fn leaves_with(instructions: Str, minutes: Int = 10) -> Terms {
  Terms { ..terms("Leaves", minutes: minutes), instructions }
}

// The printed list has to have the same ones as the screen.
fn instructions_shown(member: TestClient, climb_id: Str) -> List<Text> {
  tab = member.open_tab("/climbs/{climb_id}")
  shown = tab.texts(css("#promises .instructions"))
  tab.set_printing(true)
  expect tab.texts(css("#promises .instructions")) == shown
  tab.close()
  shown
}

test "a promise has a warning just while its instructions differ from those it was made under"
    with test_tabs {
  set_time_limit(120s)
  play(() => {
    (cy, ann, bo) = (joined("cy"), joined("ann"), joined("bo"))
    leaves = cy.send(Server.wants.post(leaves_with("Three leaves")))
    (anns, bos) = (post_climb(ann, "T-1"), post_climb(bo, "T-2"))
    _ = promise(ann, anns, leaves)
    amend(cy, leaves, leaves_with("Thirty sun leaves"))
    _ = promise(bo, bos, leaves)
    expect warnings_shown(ann, anns) == [rewritten] and warnings_shown(bo, bos) == []
    expect instructions_shown(ann, anns)
      == ["When promised: Three leaves", "Now: Thirty sun leaves"]
    expect instructions_shown(bo, bos) == ["Thirty sun leaves"]

    amend(cy, leaves, leaves_with("Three leaves"))
    expect warnings_shown(ann, anns) == [] and warnings_shown(bo, bos) == [rewritten]
    expect instructions_shown(ann, anns) == ["Three leaves"]
    expect instructions_shown(bo, bos) == ["When promised: Thirty sun leaves", "Now: Three leaves"]
  })
}

test "a report has no warning, and undoing it brings the warning back" with test_tabs {
  set_time_limit(120s)
  play(() => {
    (cy, ann) = (joined("cy"), joined("ann"))
    (leaves, climb) =
      (cy.send(Server.wants.post(leaves_with("Three leaves"))), post_climb(ann, "T-1"))
    id = promise(ann, climb, leaves)
    mark(ann, id, :missed)
    amend(cy, leaves, leaves_with("Thirty sun leaves"))
    expect warnings_shown(ann, climb) == [] and instructions_shown(ann, climb) == []
    undo_report(ann, id, :missed)
    expect warnings_shown(ann, climb) == [rewritten]

    amend(cy, leaves, leaves_with("Thirty sun leaves", minutes: 15))
    expect warnings_shown(ann, climb)
      == ["The researcher now says that this takes 15 min.", rewritten]
    expect free_minutes(ann, climb) == 20
    mark(ann, id, :collected)
    expect warnings_shown(ann, climb) == []
  })
}

test "adding instructions to a want that had none is a change, and so is erasing them"
    with test_tabs {
  set_time_limit(120s)
  play(() => {
    (cy, ann) = (joined("cy"), joined("ann"))
    leaves = cy.send(Server.wants.post(leaves_with("")))
    (first, second) = (post_climb(ann, "T-1"), post_climb(ann, "T-2"))
    _ = promise(ann, first, leaves)
    amend(cy, leaves, leaves_with("Keep dry"))
    _ = promise(ann, second, leaves)
    expect warnings_shown(ann, first) == [rewritten]
    expect instructions_shown(ann, first) == ["When promised: No instructions", "Now: Keep dry"]
    amend(cy, leaves, leaves_with(""))
    expect warnings_shown(ann, second) == [rewritten]
    expect instructions_shown(ann, second) == ["When promised: Keep dry", "Now: No instructions"]
  })
}
