// What researchers ask for.
import server/backend { Now, Tx, User }
import ./access
import ./records { Terms, Want }
import ./state { State }
import ./summaries { WantSummary }

export query list(user: User, db: State, now: Now) -> List<WantSummary> {
  summaries.of_wants(db, user, access.wants(db, user), db.today(now))
}

export mutation post(edit db: State, edit tx: Tx, terms: Terms) -> Text {
  id = tx.new_id()
  db.wants.insert(id, Want { researcher_id: tx.user_id, terms })
  id
}
