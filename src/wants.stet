// What researchers ask for.
import fields
import time { Date }
import server/backend { Now, Tx, User }
import ./access
import ./matching
import ./records { Promise, Status, Terms, Want }
import ./state { State }
import ./summaries { ClimbSummary, WantSummary }

export query list(user: User, db: State, now: Now) -> List<WantSummary> {
  summaries.of_wants(db, user, access.wants(db, user), db.today(now))
}

// A promise, as its researcher thinks of it.
pub data Sample {
  id: Text,
  climb_id: Text,
  tag: Text,
  species: Text,
  day: Date,
  climber: Text,
  status: Status,
  note: Text,
  warning: Text?,
}

pub Sample is fields.Fields

// `candidates` are the planned climbs whose trees would advance the want.
pub data WantDetail {
  want: WantSummary,
  samples: List<Sample>,
  candidates: List<ClimbSummary>,
  today: Date,
}

export query get(user: User, db: State, now: Now, id: Text) -> WantDetail {
  (want, today) = (access.want(db, user, id), db.today(now))
  candidates = access.planned_climbs(db, user, today).filter(((_, climb)) => {
    matching.obstacle(db, id, want, climb.tree_id, climb.plan.day) is none
  })

  WantDetail {
    want: summaries.of_want(db, user, id, want, today),
    samples: access.promises_for(db, user, id)
      .map(((promise_id, promise)) => describe_sample(db, user, want, promise_id, promise)),
    candidates: summaries.of_climbs(db, user, candidates),
    today,
  }
}

fn describe_sample(db: State, user: User, want: Want, id: Str, promise: Promise) -> Sample {
  climb = summaries.of_climb(db, user, promise.climb_id, access.climb(db, user, promise.climb_id))
  Sample {
    id,
    climb_id: climb.id,
    tag: climb.tree.tag,
    species: climb.tree.species,
    day: climb.plan.day,
    climber: climb.climber,
    status: promise.status,
    note: promise.note,
    warning: summaries.warning(promise, want, climb),
  }
}

export mutation post(edit db: State, edit tx: Tx, terms: Terms) -> Text {
  id = tx.new_id()
  db.wants.insert(id, Want { researcher_id: tx.user_id, terms })
  id
}
