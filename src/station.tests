import test_tabs { css }
import server/scenarios { wait }
import ./main { play }
import ./scene_users { joined, signed_in }
import ./scenes { march, post_climb, post_want, promise }

with scenarios

test "a climb's day ends at the station's midnight, which only an admin sets" with test_tabs {
  play(() => {
    ann = joined("ann", :staff)
    expect ann.send(Server.station.set_time_zone(Edit.of(none, "Asia/Brunei"))) fails e
      and e.kind is :forbidden

    tab = signed_in("admin").open_tab("/")
    tab.click("Set the station's time zone")
    tab.type("Time zone", "Jungle")
    tab.click("Save time zone")
    expect tab.texts(css(".form-error")) == ["Enter a zone's name, such as America/Panama."]
    tab.type("Time zone", "America/Panama")
    tab.click("Save time zone")
    tab.click("Board")
    expect tab.count(css(".alert")) == 0
    tab.close()

    climb = post_climb(ann, "1")
    wait(19h)  // It's now 04:00 on March 2 in UTC, and 23:00 on March 1 in Panama.
    _ = promise(ann, climb, post_want(ann, "Leaves"))
    wait(1h)
    expect ann.send(Server.station.today()) == march(2)
    expect promise(ann, climb, post_want(ann, "Bark")) fails e and e.message.contains("has passed")
  })
}
