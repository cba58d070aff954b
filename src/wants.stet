// What researchers ask for.
import calls { Edit }
import time { Date }
import server/backend { Now, Tx, User }
import ../share/samples { Sample }
import ./access
import ./matching
import ./records { Terms, Want, check_sample_name, check_species }
import ./state { State }
import ./summaries { ListedClimb, WantSummary }

export query list(user: User, db: State, now: Now) -> List<WantSummary> {
  summaries.of_wants(db, user, access.wants(db, user), db.today(now))
}

// `candidates` are the planned climbs whose trees would advance the want.
pub data WantDetail {
  want: WantSummary,
  samples: List<Sample>,
  candidates: List<ListedClimb>,
  today: Date,
}

export query get(user: User, db: State, now: Now, id: Text) -> WantDetail {
  (want, today) = (access.want(db, user, id), db.today(now))
  candidates = access.planned_climbs(db, user, today).filter(((_, climb)) => {
    matching.obstacle(db, id, want, climb.tree_id, climb.plan.day) is none
  })

  WantDetail {
    want: summaries.of_want(db, user, id, want, today),
    samples: access.promises_for(db, user, id).map(
      ((promise_id, promise)) => summaries.of_sample(db, user, promise_id, promise, want, today)
    ),
    candidates: summaries.of_climbs(db, user, candidates, today),
    today,
  }
}

export mutation post(edit db: State, edit tx: Tx, terms: Terms) -> Text {
  check_sample_name(terms.sample)
  if terms.species is some(species) { check_species(species) }
  check_last_day(terms, db.today(tx.now))
  id = tx.new_id()
  db.wants.insert(id, Want { researcher_id: tx.user_id, terms })
  id
}

export mutation change(edit db: State, edit tx: Tx, id: Text, edited: Edit<Terms>) -> Terms {
  want = access.own_want(db, tx.user_id, id)
  terms = edited.over(want.terms)
  if terms.sample != want.terms.sample { check_sample_name(terms.sample) }
  if terms.species != want.terms.species and terms.species is some(name) { check_species(name) }
  if terms.last_day != want.terms.last_day { check_last_day(terms, db.today(tx.now)) }
  check_suits_found_trees(want.terms, terms, db.trees_found(id))
  sample_version = want.sample_version + if terms.sample == want.terms.sample { 0 } else { 1 }
  db.wants.put(id, Want {
    ..want,
    terms,
    sample_version,
    unedited_instructions: want.first_instructions(),
  })

  terms
}

export mutation set_closed(edit db: State, edit tx: Tx, id: Text, is_closed: Bool) {
  db.wants.put(id, Want { ..access.own_want(db, tx.user_id, id), is_closed })
}

fn check_last_day(terms: Terms, today: Date) {
  if terms.has_ended_by(today) {
    fail calls.invalid("That day has already passed.", field: "last_day")
  }
}

fn check_suits_found_trees(was: Terms, terms: Terms, found: Int) {
  if found == 0 { return }
  refusal = "Climbers have already promised this. Post a new want for something else."
  if terms.sample != was.sample { fail calls.invalid(refusal, field: "sample") }
  if terms.species != was.species { fail calls.invalid(refusal, field: "species") }
  if terms.trees < found {
    fail calls.invalid("{found} trees are already promised or collected.", field: "trees")
  }
}
