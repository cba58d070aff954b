// Text that nobody can see is refused wherever a blank one is.
import test_tabs { css }
import server/scenarios
import ./main { play }
import ./people
import ./records { Terms }
import ./scene_users { joined, signed_in }
import ./scenes {
  amend, correct_species_by_admin, correct_tree, mark, post_climb, post_want, promise, reject,
  sample_as_shown, terms,
}
import ./wants

with scenarios

const unseen: [Str] = ["\u{200b}", "\u{ad}", "\u{2060} \u{feff}", "\u{3164}\u{a0}\u{e0100}"]

test "a rejection needs a note that can be seen" {
  play(() => {
    (cy, ann) = (joined("cy"), joined("ann"))
    sample = promise(ann, post_climb(ann, "T-1"), post_want(cy, "Leaves"))
    mark(ann, sample, :collected)
    for note in unseen {
      expect reject(cy, sample, note) fails e
        and (e.field, e.message) == (some("bench_note"), "Say why this sample is rejected.")
    }

    reject(cy, sample, "Mouldy\u{200b}")
    expect sample_as_shown(ann, sample).bench_note == "Mouldy\u{200b}"
  })
}

test "a sample's name, a species and a person's name are refused if they can't be seen" {
  play(() => {
    (ann, admin) = (joined("ann"), signed_in("admin"))
    (leaves, climb) = (post_want(ann, "Leaves"), post_climb(ann, "T-1"))
    for text in unseen {
      of_nothing = Terms { ..terms("Leaves"), species: Text(text) }
      expect post_want(ann, text) fails e and e.field == "sample"
      expect amend(ann, leaves, terms(text)) fails e and e.field == "sample"
      expect ann.send(Server.wants.post(of_nothing)) fails e and e.field == "species"
      expect amend(ann, leaves, of_nothing) fails e and e.field == "species"
      expect post_climb(ann, "T-2", species: text) fails e and e.field == "species"
      expect correct_tree(ann, climb, "T-2", species: text) fails e and e.field == "species"
      expect correct_species_by_admin("T-1", text) fails e and e.kind is :invalid
    }

    // A name's type already refuses the zero-width characters.
    expect admin.send(Server.people.invite("\u{ad}", "bo@example.com", :member)) fails e
      and e.field == "name"
  })
}

test "each form says that the text is missing" with test_tabs {
  set_time_limit(120s)
  no_species = "Enter a species of up to 80 characters."
  play(() => {
    tab = signed_in("admin").open_tab("/wants/new")
    for (label, text) in [
      ("Sample", "\u{ad}"),
      ("Different trees", "2"),
      ("Minutes per tree", "5"),
    ] {
      tab.type(label, text)
    }

    tab.click("Post want")
    expect tab.texts(css(".field-error")) == ["Name the sample, in up to 80 characters."]

    _ = post_climb(signed_in("admin"), "T-1")
    tab.visit("/climbs/new")
    tab.type("Spare minutes", "30")
    for tag in ["T-2", "T-1"] {
      tab.type("Tree tag", tag)
      tab.type("Species", "\u{ad}")
      tab.press("tab")
      tab.click("Post climb")
      expect tab.texts(css(".field-error")) == [no_species]
    }

    tab.visit("/trees/T-1")
    tab.click("Correct species")
    tab.type("Species", "\u{ad}")
    tab.click("Save")
    expect tab.texts(css("dialog .form-error")) == ["Species: {no_species}"]
  })
}

test "a want's species of spaces or zero-width spaces means any, and other invisible text is refused"
    with test_tabs {
  set_time_limit(120s)
  (species, is_any) = each(("   ", true), ("\u{200b}", true), ("\u{ad}", false))
  play(() => {
    tab = joined("cy").open_tab("/wants/new")
    tab.type("Sample", "Leaves")
    tab.type("Species", species)
    tab.type("Different trees", "2")
    tab.type("Minutes per tree", "5")
    tab.click("Post want")
    if is_any {
      expect tab.texts(css("hgroup")) == ["Leaves Any species · 5 min · for cy"]
    } else {
      expect tab.texts(css(".field-error")) == ["Enter a species of up to 80 characters."]
    }
  })
}
