// The building's apartments, which the treasurer sets up.
import server/backend { Staff }
import ./access
import ./state { State }

pub data Listed { key id: Text, number: Text, floor: Int }

export query list(treasurer: Staff, db: State) -> List<Listed> {
  access.apartments(db, treasurer)
    .map(((id, it)) => Listed { id, number: it.number, floor: it.floor })
}
