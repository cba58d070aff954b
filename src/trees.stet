// The trees that are on record.
import server/backend { User }
import ../share/naming
import ./access
import ./records { Tree }
import ./state { State }

// What the forms suggest, so that people spell tags and species as their colleagues have.
pub data Known { trees: List<Tree>, species: List<Text> }

export query known(user: User, db: State) -> Known {
  trees = access.trees(db, user).map(((_, tree)) => tree)
  var species = Map<Text, Text>()
  for (_, want) in access.wants(db, user) {
    if want.terms.species is some(name) { species[naming.species_key(name)] = name }
  }

  for tree in trees { species[naming.species_key(tree.species)] = tree.species }
  Known { trees, species: species.values().sorted() }
}
