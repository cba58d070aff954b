// The trees that are on record.
import calls { Edit }
import fields
import time { Date }
import server/backend { Now, Staff, User }
import ../share/naming
import ./access
import ./demand { Need, Supply }
import ./matching
import ./records { Species, Tree, check_species }
import ./state { State }
import ./summaries { ListedClimb, WantSummary }

// What the forms suggest, so that people spell tags and species as their colleagues have.
pub data Known { trees: List<Tree>, species: List<Text> }

export query known(user: User, db: State) -> Known {
  trees = access.trees(db, user).map(((_, tree)) => tree)
  var species = Map<Text, Text>()
  for (_, want) in access.wants(db, user) {
    if want.terms.species is some(name) { species[naming.species_key(name)] = name }
  }

  for tree in trees { species[naming.species_key(tree.species)] = tree.species }
  Known { trees: trees.sorted_by(tree => tree.tag[..]), species: species.values().sorted() }
}

// `wants` counts those that the tree would advance if it were climbed today.
pub data ListedTree {
  id: Text,
  tag: Text,
  species: Text,
  wants: Int,
  climbs: Int,
  latest_day: Date?,
}

pub ListedTree is fields.Fields

export query list(user: User, db: State, now: Now) -> List<ListedTree> {
  today = db.today(now)
  needs = access.open_wants(db, user, today).map(((id, want)) => Need(db, id, want))
  access.trees(db, user).map(((id, tree)) => {
    supply = Supply(db, id, tree, today)
    days = access.climbs_of(db, user, id, today).map(((_, climb)) => climb.plan.day)
    ListedTree {
      id,
      tag: tree.tag,
      species: tree.species,
      wants: needs.count(need => supply.meets(need)),
      climbs: days.size,
      latest_day: days.max(),
    }
  })
}

pub data TreeDetail {
  tree: Tree,
  climbs: List<ListedClimb>,
  wants: List<WantSummary>,
  may_correct: Bool,
  today: Date,
}

export query get(user: User, db: State, now: Now, id: Text) -> TreeDetail {
  today = db.today(now)
  advanced = matching.advanced_by(db, access.wants(db, user), id, today)
  TreeDetail {
    tree: access.tree(db, user, id),
    climbs: summaries.of_climbs(db, user, access.climbs_of(db, user, id, today), today),
    wants: summaries.of_wants(db, user, advanced, today),
    may_correct: access.may_correct_trees(user),
    today,
  }
}

export mutation correct(staff: Staff, edit db: State, id: Text, edited: Edit<Species>) -> Species {
  tree = access.tree(db, User.of_staff(staff), id)
  species = edited.over(tree.species)
  check_species(species)
  db.trees.put(id, Tree { ..tree, species })
  species
}
