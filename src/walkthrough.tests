// The example in README.md, step by step. Change the two together.
import test_tabs { css, open_tab }
import server/scenarios
import ./main { play }
import ./scene_users { sign_in_by_form }

test "an empty station goes from a want to a received sample, as README.md shows"
    with scenarios, test_tabs {
  set_time_limit(120s)
  play(() => {
    tab = open_tab("/")
    sign_in_by_form(tab, "admin", "a-password")

    tab.click("Post a want")
    tab.type("Sample", "Sun leaves")
    tab.type("Species", "Ficus insipida")
    tab.type("Different trees", "2")
    tab.type("Minutes per tree", "10")
    tab.click("Post want")
    expect tab.texts(css(".gauge p")) == ["0 of 2 trees collected"]

    tab.click("Board")
    tab.click("Post a climb")
    tab.type("Tree tag", "T-042")
    tab.type("Species", "Ficus insipida")
    tab.type("Spare minutes", "30")
    tab.click("Post climb")
    expect tab.texts(css("#offers h2, #offers strong")) == ["While you're up there", "Sun leaves"]

    tab.click(css("button", text: "Promise"))
    expect tab.texts(css(".gauge p")) == ["20 of 30 spare minutes free"]

    tab.click(css("button", text: "Collected"))
    tab.type("Where to find it (optional)", "Bag 14")
    tab.click("Mark collected")

    tab.click("Board")
    expect tab.is_visible("1 sample is waiting for “Sun leaves”. Check in")
    tab.click(css("a", text: "Check in"))
    tab.click("Receive T-042")
    tab.click("Mark received")
    expect tab.texts(css(".gauge p")) == ["1 of 2 trees received"]

    tab.click("Board")
    tab.click("Post a climb")
    tab.type("Tree tag", "t42")
    tab.type("Spare minutes", "30")
    tab.click("Post climb")
    expect tab.is_visible("No other want needs this tree right now.")
  })
}
