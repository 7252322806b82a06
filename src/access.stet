// Who may see what. Queries and mutations get their rows from these functions, and don't test the
// user themselves. Only an organizer's call is given a `Staff`.
import server/backend { Staff }
import ./grounds { Grounds }
import ./state { State }

pub fn grounds(db: State, _: Staff) -> Grounds { db.grounds() }
