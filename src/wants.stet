// What researchers ask for.
import server/backend { Tx, User }
import ./access
import ./account
import ./records { Terms, Want }
import ./state { State }

pub data WantSummary { key id: Text, terms: Terms, researcher: Text }

export query list(user: User, db: State) -> List<WantSummary> {
  access.wants(db, user).map(((id, want)) => WantSummary {
    id,
    terms: want.terms,
    researcher: account.name_of(db, want.researcher_id),
  })
}

export mutation post(edit db: State, edit tx: Tx, terms: Terms) -> Text {
  id = tx.new_id()
  db.wants.insert(id, Want { researcher_id: tx.user_id, terms })
  id
}
