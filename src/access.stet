// Who may see and do what. Queries and mutations get their rows from these functions, and don't
// test the user themselves. Every member may read the whole board, so a read only asks for a User,
// which a visitor can't have. A change passes `tx.user_id`, which is whom the rules are about.
import calls
import time { Date }
import server/backend { User }
import ./records { Climb, Promise, Standing, Tree, Want }
import ./roles { Role }
import ./state { State }

// ## Wants

// Gives each want with its id, oldest first.
pub fn wants(db: State, _member: User) -> List<(Text, Want)> {
  claim are_oldest_first(result)

  db.wants.all().to_list()
}

// An older want has a smaller id.
pub spec fn are_oldest_first(listed: [(Text, Want)]) -> Bool {
  every j in 0..listed.size {
    every i in 0..j { listed[i].0 < listed[j].0 }
  }
}

// Gives those that still need trees.
pub fn open_wants(db: State, member: User, today: Date) -> List<(Text, Want)> {
  claim every (_, listed) in result { not db.has_left(listed.researcher_id) }

  wants(db, member).filter(((id, saved)) => {
    not saved.is_closed
      and not db.has_left(saved.researcher_id)
      and not saved.terms.has_ended_by(today)
      and db.trees_found(id) < saved.terms.trees
  })
}

pub const no_such_want = "There's no such want."

pub fn want(db: State, _member: User, id: Str) -> Want {
  db.wants.get(id) else fail calls.not_found(no_such_want)
}

pub fn is_researcher(user: User, want: Want) -> Bool { want.researcher_id == user.id }

pub fn own_wants(db: State, user: User) -> List<(Text, Want)> {
  db.wants.all_with_key(it => it.researcher, user.id).to_list()
}

pub fn own_want(db: State, user_id: Str, id: Str) -> Want {
  saved = db.wants.get(id) else fail calls.not_found(no_such_want)
  if saved.researcher_id != user_id {
    fail calls.forbidden("Only its researcher can change a want.")
  }

  saved
}

// ## Trees

pub fn trees(db: State, _member: User) -> List<(Text, Tree)> { db.trees.all().to_list() }

pub fn tree(db: State, _member: User, id: Str) -> Tree {
  db.trees.get(id) else fail calls.not_found("No tree with that tag is on record.")
}

pub fn may_correct_trees(user: User) -> Bool { user.role >= Role.staff.rank() }

// ## Climbs

const no_such_climb = "That climb has been called off."

pub fn climb(db: State, _member: User, id: Str) -> Climb {
  db.climbs.get(id) else fail calls.not_found(no_such_climb)
}

pub fn planned_climbs(db: State, _member: User, today: Date) -> List<(Text, Climb)> {
  claim every (_, listed) in result { not db.has_left(listed.climber_id) }

  db.climbs
    .all_by(it => it.day)
    .from(today)
    .to_list()
    .filter(((_, saved)) => not db.has_left(saved.climber_id))
}

// Gives a tree's past climbs, and those that are still planned.
pub fn climbs_of(db: State, _member: User, tree_id: Str, today: Date) -> List<(Text, Climb)> {
  claim every (_, listed) in result {
    if db.has_left(listed.climber_id) { listed.plan.day < today }
  }

  db.climbs
    .all_with_key(it => it.tree, tree_id)
    .to_list()
    .filter(((_, saved)) => saved.plan.day < today or not db.has_left(saved.climber_id))
}

pub fn is_climber(user: User, climb: Climb) -> Bool { climb.climber_id == user.id }

pub fn own_climbs(db: State, user: User) -> List<(Text, Climb)> {
  db.climbs.all_with_key(it => it.climber, user.id).to_list()
}

pub fn own_climb(db: State, user_id: Str, id: Str) -> Climb {
  saved = db.climbs.get(id) else fail calls.not_found(no_such_climb)
  if saved.climber_id != user_id {
    fail calls.forbidden("Only its climber can change a climb or its promises.")
  }

  saved
}

// ## Promises

const no_such_promise = "That promise has been withdrawn."

pub fn own_promise(db: State, user_id: Str, id: Str) -> Promise {
  saved = db.promises.get(id) else fail calls.not_found(no_such_promise)
  _ = own_climb(db, user_id, saved.climb_id)
  saved
}

// Gives a promise that was made to this researcher, with its want.
pub fn own_sample(db: State, user_id: Str, id: Str) -> (Promise, Want) {
  saved = db.promises.get(id) else fail calls.not_found(no_such_promise)
  wanted = db.wants.get(saved.want_id) else fail calls.not_found(no_such_want)
  if wanted.researcher_id != user_id {
    fail calls.forbidden("Only a want's researcher can give or undo its verdicts.")
  }

  (saved, wanted)
}

pub fn promises_for(db: State, _member: User, want_id: Str) -> List<(Text, Promise)> {
  db.promises.all_with_key(it => it.want, want_id).to_list()
}

pub fn promises_on(db: State, _member: User, climb_id: Str) -> List<(Text, Promise)> {
  db.promises.all_with_key(it => it.climb, climb_id).to_list()
}

pub fn count_for(db: State, _member: User, want_id: Str, standing: Standing) -> Int {
  db.promises.count_by(it => it.want_standing, (want_id, Int(standing)))
}

// How many of a want's samples are waiting to be checked in.
pub fn count_waiting(db: State, member: User, want_id: Str, today: Date) -> Int {
  overdue = db.promises
    .all_with_key(it => it.want_standing, (want_id, Int(Standing.promised)))
    .values()
    .count(it => it.is_waiting(climb(db, member, it.climb_id).plan.day, today))
  count_for(db, member, want_id, :collected) + overdue
}

pub fn count_on(db: State, _member: User, climb_id: Str, standing: Standing) -> Int {
  db.promises.count_by(it => it.climb_standing, (climb_id, Int(standing)))
}
