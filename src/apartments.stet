// The building and its apartments, which the treasurer sets up.
import calls { Edit, Seen }
import fields
import unicode
import server/backend { Staff, Tx }
import ../share/forms { FormId }
import ../share/values {
  ApartmentNumber, ApartmentsPerFloor, Floor, Name, Note, OptionalName, Phone, max_apartments,
}
import ./access
import ./state { Apartment, Building, State, number_key }

pub data Details {
  number: ApartmentNumber,
  floor: Floor,
  owner: OptionalName = "",
  phone: Phone = "",
  is_abroad: Bool = false,
  is_left_out: Bool = false,
}

pub Details is fields.Fields

fn Details.new(saved: Apartment) -> Details {
  Apartment { number, floor, owner, phone, is_abroad, is_left_out } = saved
  Details { number, floor, owner, phone, is_abroad, is_left_out }
}

fn Details.to_save(self) -> Apartment {
  Apartment {
    number: @number,
    floor: @floor,
    owner: @owner,
    phone: @phone,
    is_abroad: @is_abroad,
    is_left_out: @is_left_out,
  }
}

pub data Listed { key id: Text, details: Details }

pub Listed is fields.Fields

export query list(treasurer: Staff, db: State) -> List<Listed> {
  access.apartments(db, treasurer).map(((id, saved)) => Listed { id, details: Details(saved) })
}

pub data BuildingDetails { name: Name, how_to_pay: Note }

fn BuildingDetails.new(saved: Building) -> BuildingDetails {
  BuildingDetails { name: saved.name, how_to_pay: saved.how_to_pay }
}

export query building(_: Staff, db: State) -> BuildingDetails { BuildingDetails(db.building) }

export mutation update_building(
  _: Staff,
  edit db: State,
  change: Edit<BuildingDetails>,
) -> BuildingDetails {
  edited = change.over(BuildingDetails(db.building))
  db.building = Building { name: edited.name, how_to_pay: edited.how_to_pay }
  edited
}

export mutation add(
  _: Staff,
  edit db: State,
  edit tx: Tx,
  details: Details,
  _form_id: FormId = "",
) {
  check_number_is_free(db, details.number)
  insert(edit db, edit tx, details.to_save())
}

// Numbers the apartments G1, G2 on the ground floor, and 101, 102, 201 and so on above it.
export mutation add_floors(
  _: Staff,
  edit db: State,
  edit tx: Tx,
  lowest: Floor,
  highest: Floor,
  per_floor: ApartmentsPerFloor,
  _form_id: FormId = "",
) {
  if highest < lowest {
    fail calls.invalid("The highest floor can't be below the lowest.", field: "highest")
  }

  for floor in lowest..=highest {
    for door in 1..=per_floor {
      number = if floor == 0 { "G{door}" } else { "{floor}{door.zero_pad(2)}" }
      check_number_is_free(db, number, field: "lowest")
      insert(edit db, edit tx, Apartment { number, floor })
    }
  }
}

export mutation update(
  treasurer: Staff,
  edit db: State,
  id: Text,
  change: Edit<Details>,
  _form_id: FormId = "",
) -> Details {
  saved = access.apartment(db, treasurer, id)
  edited = change.over(Details(saved))
  check_renumbering(db, id, saved.number, edited.number)
  db.apartments.put(id, edited.to_save())
  edited
}

export mutation remove(treasurer: Staff, edit db: State, seen: Seen<Listed>) {
  id = seen.value.id
  seen.check_unchanged(Listed { id, details: Details(access.apartment(db, treasurer, id)) })
  if db.homes.all().values().any(ids => ids.has(id)) {
    fail calls.invalid(
      "Someone has this apartment. Take it off their account on the People screen first."
    )
  }

  for repair_id in db.repairs.all().keys() {
    if access.books_of(db, treasurer, repair_id).fund.stakes.any(it => it.apartment_id == id) {
      fail calls.invalid(
        "This apartment has a share in a repair. You can leave it out of new ones instead."
      )
    }
  }

  // Editing a price may have taken away its share, and left its voided entries.
  if db.entries.count_by(it => it.apartment, id) > 0 {
    fail calls.invalid(
      "Money has been recorded for this apartment, so it has to stay. You can leave it out of new repairs instead."
    )
  }

  db.apartments.remove(id)
}

// A number that's left as it was isn't checked, so that either of a saved pair can still be edited.
fn check_renumbering(db: State, id: Str, was: Str, number: Str) {
  if unicode.name_key(number) != unicode.name_key(was) {
    check_number_is_free(db, number, own_id: id)
  }
}

fn check_number_is_free(db: State, number: Str, field: Str = "number", own_id: Str = "") {
  holders = db.apartments.all_with_key(it => it.number_key, number_key(number)).keys()
  if holders.any(id => id != own_id) {
    fail calls.invalid(`There's already an apartment {number}.`, field: field)
      .with_value("number", number)
  }
}

fn insert(edit db: State, edit tx: Tx, apartment: Apartment) {
  if db.apartments.size() >= max_apartments {
    fail calls.invalid("A building can have up to 500 apartments.")
  }

  db.apartments.insert(tx.new_id(), apartment)
}
