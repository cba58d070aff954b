// What researchers ask for.
import server/backend { Tx, User }
import ./access
import ./records { Terms, Want }
import ./state { State }
import ./summaries { WantSummary }

export query list(user: User, db: State) -> List<WantSummary> {
  access.wants(db, user).map(((id, want)) => summaries.of_want(db, user, id, want))
}

export mutation post(edit db: State, edit tx: Tx, terms: Terms) -> Text {
  id = tx.new_id()
  db.wants.insert(id, Want { researcher_id: tx.user_id, terms })
  id
}
