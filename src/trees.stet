// The record of trees: what it shows, and how a tree joins it, is corrected and leaves it.
import calls { Edit }
import fields
import time { Date }
import server/backend { Now, Staff, Tx, User }
import ../share/naming
import ./access
import ./demand { Need, Supply }
import ./matching
import ./records { Species, Tree, check_species }
import ./state { State }
import ./summaries { ListedClimb, WantSummary }

// What the forms suggest, so that people spell tags and species as their colleagues have.
pub data Known { trees: List<Tree>, species: List<Text> }

export query known(user: User, db: State) -> Known {
  trees = access.trees(db, user).map(((_, tree)) => tree)
  var species = Map<Text, Text>()
  for (_, want) in access.wants(db, user) {
    if want.terms.species is some(name) { species[naming.species_key(name)] = name }
  }

  for tree in trees { species[naming.species_key(tree.species)] = tree.species }
  Known { trees: trees.sorted_by(tree => tree.tag[..]), species: species.values().sorted() }
}

// `wants` counts those that the tree would advance if it were climbed today.
pub data ListedTree {
  id: Text,
  tag: Text,
  species: Text,
  wants: Int,
  climbs: Int,
  latest_day: Date?,
}

pub ListedTree is fields.Fields

export query list(user: User, db: State, now: Now) -> List<ListedTree> {
  today = db.today(now)
  needs = access.open_wants(db, user, today).map(((id, want)) => Need(db, id, want))
  access.trees(db, user).map(((id, tree)) => {
    supply = Supply(db, id, tree, today)
    days = access.climbs_of(db, user, id, today).map(((_, climb)) => climb.plan.day)
    ListedTree {
      id,
      tag: tree.tag,
      species: tree.species,
      wants: needs.count(need => supply.meets(need)),
      climbs: days.size,
      latest_day: days.max(),
    }
  })
}

pub data TreeDetail {
  tree: Tree,
  climbs: List<ListedClimb>,
  wants: List<WantSummary>,
  may_correct: Bool,
  today: Date,
}

export query get(user: User, db: State, now: Now, id: Text) -> TreeDetail {
  today = db.today(now)
  advanced = matching.advanced_by(db, access.wants(db, user), id, today)
  TreeDetail {
    tree: access.tree(db, user, id),
    climbs: summaries.of_climbs(db, user, access.climbs_of(db, user, id, today), today),
    wants: summaries.of_wants(db, user, advanced, today),
    may_correct: access.may_correct_trees(user),
    today,
  }
}

// ## Keeping the record

// No tree on record has this tag and another species.
pub spec fn agrees_with_the_record(db: State, given: Tree) -> Bool {
  every _, tree in db.trees.contents() {
    naming.tree_id(tree.tag) != naming.tree_id(given.tag)
      or naming.is_same_species(tree.species, given.species)
  }
}

// Adds the tree unless it's on record, and returns its id.
pub fn record(edit db: State, edit tx: Tx, tree: Tree) -> Text {
  claim if succeeds {
    db.trees.row(result) is some(saved)
      and naming.tree_id(saved.tag) == naming.tree_id(tree.tag)
      and (saved.species == tree.species or naming.is_same_species(saved.species, tree.species))
  }

  claim if agrees_with_the_record(old db, tree) and not naming.is_blank(tree.species) { succeeds }
  claim every id, known in (old db).trees.contents() {
    db.trees.row(id) == known
      and if naming.tree_id(known.tag) == naming.tree_id(tree.tag) { identical(db, old db) }
  }

  reading = naming.tree_id(tree.tag)
  if db.trees.all_with_key(it => it.tag, reading).to_list().first() is some((id, known)) {
    if not naming.is_same_species(known.species, tree.species) {
      check_species(tree.species)
      fail calls.invalid(
        "Tree {known.tag} is on record as {known.species}. Check the tag, or ask staff to correct the record.",
        field: "species",
      )
    }

    return id
  }

  check_species(tree.species)

  // A release that read tags differently may have saved another tree under this reading.
  id = if db.trees.has(reading) { tx.new_id() } else { reading }
  db.trees.insert(id, tree)
  id
}

export mutation correct(staff: Staff, edit db: State, id: Text, edited: Edit<Species>) -> Species {
  tree = access.tree(db, User.of_staff(staff), id)
  species = edited.over(tree.species)
  check_species(species)
  db.trees.put(id, Tree { ..tree, species })
  species
}

// This is how a mistyped tag or species leaves the record.
pub fn forget_if_unclimbed(edit db: State, tree_id: Str) {
  claim db.trees.differs_only_at((old db).trees, tree_id)
  claim if any id: Text { db.climbs.row(id)?.tree_id == tree_id } {
    identical(db, old db)
  } else {
    db.trees.row(tree_id) is none
  }

  if db.climbs.count_by(it => it.tree, tree_id) == 0 { db.trees.remove(tree_id) }
}
