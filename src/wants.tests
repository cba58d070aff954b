import test_tabs { css }
import server/scenarios
import ./account { joined }
import ./main { play }

with scenarios

test "a researcher posts a want, after being told of a mistake in it" with test_tabs {
  play(() => {
    tab = joined("rae").open_tab("/wants/new")
    tab.type("Sample", "Sun leaves")
    tab.type("Species", "Ficus insipida")
    tab.type("Different trees", "0")
    tab.type("Minutes per tree", "10")
    tab.click("Post want")
    expect tab.is_visible("Ask for 1 to 500 trees.")
    tab.type("Different trees", "5")
    tab.click("Post want")
    expect tab.has_text(css("main"), "Sun leaves")
  })
}
