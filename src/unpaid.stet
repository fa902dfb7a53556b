// The treasurer's two lists across every repair: who owes money, and who is owed some.
import fields
import server/backend { Now, Staff }
import ./access
import ./repairs
import ./state { State }

pub data Item {
  repair_id: Text,
  repair: Text,
  amount: Int,
  is_overdue: Bool,
  is_surplus: Bool = false,
}

pub data Household {
  key apartment_id: Text,
  number: Text,
  owner: Text,
  phone: Text,
  is_abroad: Bool,
  items: List<Item>,
  total: Int,
}

pub Household is fields.Fields

// Each has the largest total first.
pub data Outstanding { owing: List<Household>, to_repay: List<Household> }

export query list(treasurer: Staff, db: State, now: Now) -> Outstanding {
  var owed = Map<Text, List<Item>>(), due_back = Map<Text, List<Item>>()
  for (repair_id, repair) in db.repairs.all().to_list() {
    item = Item { repair_id, repair: repair.title, amount: 0, is_overdue: false }
    is_overdue = repairs.is_overdue(repair, now)
    for account in access.books_of(db, treasurer, repair_id).accounts() {
      if account.unpaid > 0 {
        owed.get_or_insert(account.apartment_id, [])
          .push(Item { ..item, amount: account.unpaid, is_overdue })
      }

      if account.ready > 0 {
        due_back.get_or_insert(account.apartment_id, [])
          .push(Item { ..item, amount: account.ready })
      }

      if account.surplus_ready > 0 {
        due_back.get_or_insert(account.apartment_id, [])
          .push(Item { ..item, amount: account.surplus_ready, is_surplus: true })
      }
    }
  }

  Outstanding {
    owing: households(db, treasurer, owed),
    to_repay: households(db, treasurer, due_back),
  }
}

fn households(db: State, treasurer: Staff, by_apartment: Map<Text, List<Item>>) -> List<Household> {
  found = access.apartments(db, treasurer).filter_map(((apartment_id, apartment)) => {
    items = try by_apartment.get(apartment_id)
    some(Household {
      apartment_id,
      number: apartment.number,
      owner: apartment.owner,
      phone: apartment.phone,
      is_abroad: apartment.is_abroad,
      items,
      total: items.sum(item => item.amount),
    })
  })

  found.sorted_by(household => -household.total)
}
