// Who may see what. Queries and mutations get their rows from these functions, and don't test the
// user themselves.
import server/backend { Staff }
import ./state { Apartment, State }

// By id. Only a treasurer sees the whole building.
pub fn apartments(db: State, _treasurer: Staff) -> List<(Text, Apartment)> {
  db.apartments.all().to_list()
}
