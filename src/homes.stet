// Who lives where. A newcomer says which apartment is theirs, and a treasurer decides.
import calls { Seen }
import server/backend { Staff, User }
import ../share/forms { FormId }
import ../share/values { Name }
import ./access
import ./state { State }

export query my_request(user: User, db: State) -> Text? { db.requests.get(user.id) }

// The words are only a hint for the treasurer. Nothing checks them against the building, since a
// stranger could then find out its apartments.
export mutation request(user: User, edit db: State, apartment: Name) {
  if not access.is_newcomer(db, user) { fail calls.invalid("You've already been let in.") }
  db.requests.put(user.id, apartment)
}

export mutation assign(
  treasurer: Staff,
  edit db: State,
  user_id: Text,
  seen: Seen<List<Text>>,
  apartment_ids: List<Text>,
  _form_id: FormId = "",
) {
  if not db.names.has(user_id) {
    fail calls.not_found("That person's invitation was withdrawn.")
  }

  seen.check_unchanged(db.homes.get(user_id) else [])
  set(edit db, treasurer, user_id, apartment_ids)
}

pub fn set(edit db: State, treasurer: Staff, user_id: Str, apartment_ids: [Text]) {
  var homes = List<Text>()
  for id in apartment_ids {
    _ = access.apartment(db, treasurer, id)
    if not homes.has(id) { homes.push(id) }
  }

  if homes.is_empty() {
    db.homes.remove(user_id)
  } else {
    db.homes.put(user_id, homes)
    db.requests.remove(user_id)
  }
}
