// Who may do what. Queries and mutations get their rows from these functions, and don't test the
// user themselves.
import server/backend { User }
import ./state { Contest, State }

// The user's contests, newest first, each with its id.
pub fn contests(db: State, user: User) -> List<(Text, Contest)> {
  db.contests.all().reversed().to_list().filter(((_, contest)) => contest.organizer_id == user.id)
}
