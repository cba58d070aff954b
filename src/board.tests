import test_tabs { css, open_tab }
import server/scenarios { wait }
import ./main { play }
import ./records { Terms }
import ./scene_users { joined, sign_in_by_form }
import ./scenes { kapok, march, mark, post_climb, post_want, promise, terms }
import ./wants

with scenarios

test "a newcomer finds an empty board, and a sign-out clears every tab" with test_tabs {
  play(() => {
    (_, tab) = (joined("ann"), open_tab("/"))
    sign_in_by_form(tab, "ann", "a-password")
    expect tab.texts(css(".totals dd")) == ["0", "0", "0", "0"] and tab.count(css(".empty")) == 2
    open_tab("/").click("Sign out")
    expect tab.is_visible("Sign in") and tab.count(css(".totals")) == 0
  })
}

test "the board adds up planned climbs and open wants, and reminds a climber to report"
    with test_tabs {
  play(() => {
    (rae, ann, bo) = (joined("rae"), joined("ann"), joined("bo"))
    (leaves, bark) =
      (post_want(rae, "Leaves", trees: 7), post_want(rae, "Bark", trees: 2, minutes: 25))
    rae.send(Server.wants.set_closed(post_want(rae, "Moss"), true))
    _ = promise(ann, post_climb(ann, "1"), leaves)
    mark(ann, promise(ann, post_climb(ann, "2"), post_want(rae, "Figs", trees: 1)), :collected)
    _ = promise(bo, post_climb(bo, "3", day: 3), leaves)
    _ = post_climb(ann, "4", minutes: 25, day: 2)
    _ = post_climb(bo, "5", minutes: 60, day: 3, species: kapok)
    mark(bo, promise(bo, post_climb(bo, "6"), bark), :missed)
    _ = rae.send(Server.wants.post(Terms { ..terms("Flowers"), last_day: march(1) }))
    expect ann.send(Server.board.get()).to_report.is_empty()
    wait(24h)

    tab = ann.open_tab("/")
    expect tab.texts(css(".totals dd")) == ["3", "105", "2", "7"]
    expect tab.texts(css(".days h3")) == ["Today, Mar 2", "Tomorrow, Mar 3"]
    expect tab.texts(css(".climb .about")) == [
      "4 Ficus insipida You · 2 wants fit",
      "3 Ficus insipida bo · 1 promised",
      "5 Ceiba pentandra bo",
    ]
    expect tab.texts(css(".free-minutes"))
      == ["25 of 25 min free", "20 of 30 min free", "60 of 60 min free"]
    expect tab.attribute(css(".climb:nth-of-type(2) .rope span"), "style")?.contains("34%") == true
    expect tab.texts(css(".want strong")) == ["Bark", "Leaves"]
    expect tab.texts(css(".alert")) == ["How was your climb of 1 on Mar 1? Report on 1 promise"]
    expect bo.send(Server.board.get()).to_report.is_empty()
    tab.click("My climbs")
    expect tab.texts(css(".climb:has(.badge) .tag")) == ["1"]
  })
}

test "the board has the four wants nearest completion, and draws a large one as a bar"
    with test_tabs {
  play(() => {
    ann = joined("ann")
    for trees in [90, 80, 70, 60] { _ = post_want(ann, "{trees} trees", trees: trees) }
    ants = post_want(ann, "Ants", trees: 25)
    mark(ann, promise(ann, post_climb(ann, "1"), ants), :collected)
    for tag in ["2", "3"] { _ = promise(ann, post_climb(ann, tag), ants) }

    tab = ann.open_tab("/")
    expect tab.texts(css(".want strong")) == ["Ants", "60 trees", "70 trees", "80 trees"]
    expect tab.attribute(css(".want:first-child .collected"), "style")?.contains("4%") == true
    expect tab.attribute(css(".want:first-child .promised"), "style")?.contains("8%") == true
    tab.click("See all the wants")
    expect tab.count(css(".want")) == 5
  })
}
