// Who may see what. Queries and mutations get their rows from these functions, and don't test the
// user themselves.
import calls
import extra/text_order
import server/backend { Staff, User }
import ../share/joining { not_let_in }
import ./roles
import ./state { Apartment, State }

// Someone who has been let in. Only this module can make one, so a query can't skip the test.
pub check Viewer { pub readonly apartment_ids: List<Text>, pub readonly is_treasurer: Bool }

pub fn viewer(db: State, user: User) -> Viewer {
  // A newcomer is refused, and anyone else has just the apartments that a treasurer gave them.
  claim if succeeds {
    result.apartment_ids == (db.homes.row(user.id) else [])
      and result.is_treasurer == (user.role >= roles.Role.treasurer.rank())
      and (result.is_treasurer or result.apartment_ids.size > 0)
  }

  apartment_ids = db.homes.get(user.id) else []
  is_treasurer = roles.is_treasurer(user.role)
  if apartment_ids.is_empty() and not is_treasurer {
    fail calls.forbidden("The treasurer hasn't given you an apartment yet.").with_code(not_let_in)
  }

  Viewer { apartment_ids, is_treasurer }
}

// By id, from the ground floor up. Only a treasurer sees the whole building.
pub fn apartments(db: State, _treasurer: Staff) -> List<(Text, Apartment)> {
  db.apartments.all().to_list().sorted_by(((_, it)) => (it.floor, text_order.sort_key(it.number)))
}

pub fn apartment(db: State, _treasurer: Staff, id: Str) -> Apartment {
  db.apartments.get(id) else fail calls.not_found("That apartment has been removed.")
}
