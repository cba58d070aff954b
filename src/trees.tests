import random
import test_tabs { BrowserTab, css, role }
import server/saved_state
import server/scenarios { wait }
import ../share/naming
import ../share/naming { Name, Word, spell_species, spell_tag }
import ./main { play }
import ./records { Terms }
import ./scene_users { joined }
import ./scenes { correcting_species, fig, kapok, mark, post_climb, post_want, promise, terms }
import ./wants

with scenarios

test "a tree is found by its tag, whatever id an earlier release gave it" {
  var db = State {}, tx = saved_state.fake_tx("ann", Moment.epoch())
  db.trees.insert("T-1", Tree { tag: "T-2", species: fig })
  expect record(edit db, edit tx, Tree { tag: "t02", species: fig }) == "T-1"
  other = record(edit db, edit tx, Tree { tag: "T-1", species: kapok })
  expect record(edit db, edit tx, Tree { tag: "t1", species: kapok }) == other
  expect other != "T-1" and db.trees.size() == 2
}

test "the most wanted trees come first, and one leads to a form that's filled in" with test_tabs {
  play(() => {
    (rae, ann) = (joined("rae"), joined("ann"))
    (leaves, _) = (post_want(rae, "Leaves"), post_want(rae, "Bark"))
    _ = post_climb(ann, "A1", species: kapok)
    _ = promise(ann, post_climb(ann, "B #2", day: 9), leaves)
    for tag in ["b2", "C3"] { _ = post_climb(ann, tag, day: 4) }

    tab = ann.open_tab("/trees")
    expect tab.texts(css("tbody tr")) == [
      "C3 Ficus insipida 2 1 Mar 4, 2027",
      "B #2 Ficus insipida 1 2 Mar 9, 2027",
      "A1 Ceiba pentandra 0 1 Mar 1, 2027",
    ]
    tab.click("B #2")
    expect tab.texts(css(".days h3")) == ["Tuesday, Mar 9", "Thursday, Mar 4"]
    expect tab.texts(css(".want strong")) == ["Bark"] and not tab.is_visible("Correct species")
    tab.click("Climb this tree")
    expect tab.value("Tree tag") == "B #2" and tab.value("Species") == fig
  })
}

test "only staff correct a tree's species, and its samples then carry a warning" with test_tabs {
  play(() => {
    (ann, curator) = (joined("ann"), joined("cy", :staff))
    leaves = post_want(ann, "Leaves")
    mark(ann, promise(ann, post_climb(ann, "1"), leaves), :collected)
    expect ann.send(correcting_species(ann, "1", kapok)) fails e and e.kind is :forbidden

    tab = curator.open_tab("/trees/1")
    tab.click("Correct species")
    tab.type("Species", kapok)
    tab.click("Save")
    tab.visit("/wants/{leaves}")
    expect tab.is_visible("This tree is now on record as Ceiba pentandra.")
  })
}

test "the forms suggest known tags, and each known species once" with test_tabs {
  play(() => {
    ann = joined("ann")
    for sample in ["Leaves", "Bark"] { _ = post_want(ann, sample) }
    for tag in ["C-004", "K-1"] { _ = post_climb(ann, tag, species: kapok) }
    tab = ann.open_tab("/climbs/new")
    tab.type("Species", "i")
    expect tab.texts(css("[role=option]")) == [kapok, fig]
    tab.type("Tree tag", each("c4", "c-00"))
    tab.click(css("[role=option]"))
    expect tab.value("Tree tag") == "C-004" and tab.value("Species") == kapok
  })
}

// ## Finding trees

fn found_by(tab: BrowserTab, search: Str) -> List<Text> {
  tab.type("Search", search)
  wait(1s)
  tab.texts(css("tbody .tag"))
}

// Gives each of the Species filter's choices with its count, and leaves the filter open.
fn species_choices(tab: BrowserTab) -> List<Text> {
  tab.click("Filter by Species")
  tab.texts(css("label:has([type=checkbox])"))
}

fn open_five_trees() -> BrowserTab {
  ann = joined("ann")
  for i, species in [fig, "ficus insipida", "Ficus insipida ", "Ficus Insipida"] {
    _ = post_climb(ann, "T-04{i + 1}", species: species)
  }

  _ = post_climb(ann, "C-7", species: kapok)
  ann.open_tab("/trees")
}

test "the search finds a tree by any spelling of its tag, and by what its row shows"
    with test_tabs {
  set_time_limit(120s)
  play(() => {
    tab = open_five_trees()
    for search in ["t42", "T-42", "T042", "T 42", "T-042", "42", "t42 ficus"] {
      expect found_by(tab, search) == ["T-042"]
    }

    expect found_by(tab, "ceiba") == ["C-7"]
    expect found_by(tab, "t99") == [] and found_by(tab, "t42 ceiba") == []
    expect found_by(tab, "t-04").size == 4 and found_by(tab, "Mar 1").size == 5
  })
}

test "the search reads a tag in several parts, even beside a species" with test_tabs {
  set_time_limit(120s)
  play(() => {
    ann = joined("ann")
    _ = post_climb(ann, "T-042")
    for tag in ["0099", "1-23", "12-3"] { _ = post_climb(ann, tag, species: kapok) }
    tab = ann.open_tab("/trees")
    expect found_by(tab, "001.023") == ["1-23"] and found_by(tab, "1 23") == ["1-23"]
    expect found_by(tab, "T 42 ficus") == ["T-042"] and found_by(tab, "T 42 ceiba") == []
  })
}

test "the filter has one choice for a species, which counts and shows all of its trees"
    with test_tabs {
  set_time_limit(120s)
  play(() => {
    tab = open_five_trees()
    expect species_choices(tab) == ["Ceiba pentandra 1", "Ficus insipida 4"]
    tab.click(role(:checkbox, fig))
    tab.press("escape")
    expect tab.texts(css("tbody .tag")) == ["T-041", "T-042", "T-043", "T-044"]
    for search in ["t42", "T-42", "T042", "T 42", "T-042"] {
      expect found_by(tab, search) == ["T-042"]
    }

    expect found_by(tab, "c7") == []
  })
}

// Each tag and species is spelled afresh for every tree and every search.
test "spellings that are one tag or one species on the board are one on the Trees screen"
    with test_tabs {
  set_time_limit(5m)
  var rng = random.new(each(1, 2, 3))
  kinds: [[Name; 2]] = [[:ficus, :flava], [:ficus, :inga], [:ficus, :inga_acute]]
  play(() => {
    ann = joined("ann")
    var tags = List<Text>()
    for i, word in Word.all {
      tags.push(spell_tag(edit rng, word, u8(100 + i)))
      _ = post_climb(ann, tags[i], species: spell_species(edit rng, kinds[i % 3]))
    }

    tab = ann.open_tab("/trees")
    for i, word in Word.all {
      expect numbers_of(found_by(tab, spell_tag(edit rng, word, u8(100 + i)))) == [100 + i]

      // The search ignores accents, so it finds both ingas together.
      expect numbers_of(found_by(tab, spell_species(edit rng, kinds[i % 3])))
        == if i % 3 == 0 { [100, 103, 106] } else { [101, 102, 104, 105, 107, 108] }
    }

    expect found_by(tab, "").size == 9 and species_choices(tab).size == 3
    var groups = List<List<Int>>()
    for box in 1..=3 {
      choice = css("label:nth-of-type({box}) [type=checkbox]")
      tab.click(choice)
      groups.push(numbers_of(tab.texts(css("tbody .tag"))))
      tab.click(choice)
    }

    expect groups.sorted() == [[100, 103, 106], [101, 104, 107], [102, 105, 108]]
  })
}

fn numbers_of(tags: [Text]) -> List<Int> {
  tags.filter_map(tag => naming.tree_id(tag).cut('-').1?.to_int()).sorted()
}

test "both searches, and the suggestions, find a species that has invisible characters"
    with test_tabs {
  play(() => {
    (ann, pasted) = (joined("ann"), "Ficus insi\u{200b}pida")
    _ = post_climb(ann, "T-1", species: pasted)
    _ = ann.send(Server.wants.post(Terms { ..terms("Leaves"), species: Text(pasted) }))
    _ = ann.send(Server.wants.post(Terms { ..terms("Bark"), species: kapok }))
    tab = ann.open_tab("/wants")
    tab.type("Search", "insipida")
    expect tab.texts(css(".want strong")) == ["Leaves"]
    tab.visit("/trees")
    expect found_by(tab, "insipida") == ["T-1"]
    tab.visit("/wants/new")
    tab.type("Species", "ficus  insip")
    expect tab.count(css("[role=option]")) == 1
  })
}
