// A station in the middle of its season, for looking at the screens and trying them on a phone.
import test_tabs { css }
import server/scenarios { TestClient, wait }
import ./main { play }
import ./records { Terms }
import ./scene_users { joined }
import ./scenes { fig, kapok, march, mark, post_climb, promise }
import ./wants

const almendro = "Dipteryx oleifera"

pub data BusyStation { climber: TestClient, researcher: TestClient, climb_id: Text, want_id: Text }

pub fn set_up() -> BusyStation {
  (ines, tomas, priya, kofi) = (joined("Ines"), joined("Tomas"), joined("Priya"), joined("Kofi"))
  leaves = priya.send(Server.wants.post(Terms {
    sample: "Sun leaves",
    species: almendro,
    trees: 5,
    minutes_each: 10,
    last_day: march(12),
    instructions: "Six mature leaves from the top of the crown. Bag them with damp paper.",
  }))

  water = kofi.send(Server.wants.post(Terms {
    sample: "Bromeliad tank water",
    species: none,
    trees: 12,
    minutes_each: 15,
    instructions: "20 ml from the central tank. The pipettes are by the lab door.",
  }))

  ants = kofi.send(Server.wants.post(Terms {
    sample: "Azteca ant workers",
    species: none,
    trees: 30,
    minutes_each: 5,
  }))

  _ = priya.send(Server.wants.post(Terms {
    sample: "Branch cores",
    species: almendro,
    trees: 3,
    minutes_each: 35,
  }))

  figs = tomas.send(Server.wants.post(Terms {
    sample: "Ripe figs",
    species: fig,
    trees: 1,
    minutes_each: 10,
  }))

  _ = tomas.send(Server.wants.post(Terms {
    sample: "Bark lichen scrapings",
    species: kapok,
    trees: 4,
    minutes_each: 10,
  }))

  first = post_climb(tomas, "D-017", minutes: 60, species: almendro)
  for want in [copy leaves, copy water, copy ants] {
    mark(tomas, promise(tomas, first, want), :collected, note: "Bag 14, lab fridge")
  }

  mark(
    tomas,
    promise(tomas, post_climb(tomas, "D-088", species: almendro), leaves),
    :missed,
    note: "Wasp nest on the anchor limb",
  )
  mark(kofi, promise(kofi, post_climb(kofi, "D-203", species: almendro), leaves), :collected)
  _ = promise(ines, post_climb(ines, "D-051", species: almendro), leaves)
  wait(24h)

  climb_id = post_climb(ines, "D-142", minutes: 50, day: 2, species: almendro)
  mark(ines, promise(ines, climb_id, ants), :collected, note: "Vial 7, on Kofi's bench")
  _ = promise(ines, climb_id, water)
  _ = promise(tomas, post_climb(tomas, "D-230", minutes: 20, day: 3, species: almendro), leaves)
  _ = promise(kofi, post_climb(kofi, "F-009", minutes: 25, day: 2), figs)
  _ = post_climb(ines, "C-004", minutes: 90, day: 5, species: kapok)
  BusyStation { climber: ines, researcher: priya, climb_id, want_id: leaves }
}

test "no screen is wider than a phone" with scenarios, test_tabs {
  set_time_limit(120s)
  play(() => {
    busy = set_up()
    tab = busy.climber.open_tab("/")
    tab.resize(360, 740)
    addresses: List<Text> = [
      "/",
      "/climbs",
      "/climbs/new",
      "/climbs/{busy.climb_id}",
      "/wants",
      "/wants/new",
      "/wants/{busy.want_id}",
      "/trees",
      "/trees/D-142",
    ]
    for address in addresses {
      tab.visit(address)
      expect not tab.overflows_horizontally(css("html"))
    }
  })
}
