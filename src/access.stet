// Who may see and do what. Queries and mutations get their rows from these functions, and don't
// test the user themselves. Every member may read the whole board, so a read only asks for a User,
// which a visitor can't have.
import server/backend { User }
import ./records { Want }
import ./state { State }

// ## Wants

// Gives each want with its id, oldest first.
pub fn wants(db: State, _member: User) -> List<(Text, Want)> { db.wants.all().to_list() }
