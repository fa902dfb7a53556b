// Who may see what. Queries and mutations get their rows from these functions, and don't test the
// user themselves.
import calls
import extra/text_order
import server/backend { Staff }
import ./state { Apartment, State }

// By id, from the ground floor up. Only a treasurer sees the whole building.
pub fn apartments(db: State, _treasurer: Staff) -> List<(Text, Apartment)> {
  db.apartments.all().to_list().sorted_by(((_, it)) => (it.floor, text_order.sort_key(it.number)))
}

pub fn apartment(db: State, _treasurer: Staff, id: Str) -> Apartment {
  db.apartments.get(id) else fail calls.not_found("That apartment has been removed.")
}
