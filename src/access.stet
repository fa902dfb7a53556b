// Who may see what. Queries and mutations get their rows from these functions, and don't test the
// user themselves.
import calls
import extra/text_order
import server/backend { Staff, User }
import server/private_rows
import server/private_rows { Private }
import ../share/accounts { Account }
import ../share/joining { not_let_in }
import ./books { Books, Share, Totals }
import ./fund { Fund }
import ./pledge { Pledge }
import ./roles
import ./state { Apartment, Entry, Repair, State, opened }

// Someone who has been let in. Only this module can make one, so a query can't skip the test.
pub check Viewer { pub readonly apartment_ids: List<Text>, pub readonly is_treasurer: Bool }

pub fn viewer(db: State, user: User) -> Viewer {
  // Only a newcomer is refused, and anyone else has just the apartments that a treasurer gave them.
  claim fails
    == (user.role < roles.Role.treasurer.rank() and (db.homes.row(user.id) else []).size == 0)
  claim if succeeds {
    result.apartment_ids == (db.homes.row(user.id) else [])
      and result.is_treasurer == (user.role >= roles.Role.treasurer.rank())
      and (result.is_treasurer or result.apartment_ids.size > 0)
  }

  apartment_ids = db.homes.get(user.id) else []
  is_treasurer = roles.is_treasurer(user.role)
  if apartment_ids.is_empty() and not is_treasurer {
    fail calls.forbidden("The treasurer hasn't given you an apartment yet.").with_code(not_let_in)
  }

  Viewer { apartment_ids, is_treasurer }
}

pub fn is_newcomer(db: State, user: User) -> Bool {
  not db.homes.has(user.id) and not roles.is_treasurer(user.role)
}

// By id, from the ground floor up. Only a treasurer sees the whole building.
pub fn apartments(db: State, _treasurer: Staff) -> List<(Text, Apartment)> {
  db.apartments.all().to_list().sorted_by(((_, it)) => (it.floor, text_order.sort_key(it.number)))
}

pub fn apartment(db: State, _treasurer: Staff, id: Str) -> Apartment {
  db.apartments.get(id) else fail calls.not_found("That apartment has been removed.")
}

// ## Repairs

pub fn repair(db: State, id: Str) -> Repair { db.repairs.get(id) else fail deleted_repair() }

pub fn deleted_repair() -> calls.CallError { calls.not_found("That repair has been deleted.") }

// All that a resident may know of a repair's money.
pub data Summary { totals: Totals, shares: List<Share>, own: List<Account> }

// It has the right figures, and an account for each of these apartments that has a share.
pub spec fn is_summary_of(db: State, repair_id: Str, own: [Text], shown: Summary) -> Bool {
  any saved: Books {
    are_books_of(db, repair_id, saved) and summarizes(saved, own, shown)
  }
}

pub spec fn summarizes(saved: Books, own: [Text], shown: Summary) -> Bool {
  saved.has_totals(shown.totals)
    and saved.has_shares(shown.shares)
    and saved.has_accounts(saved.fund.stakes.filter(it => own.has(it.apartment_id)), shown.own)
}

pub fn summary(db: State, viewer: Viewer, repair_id: Str) -> Summary {
  claim if succeeds {
    result.own.all(account => viewer.apartment_ids.has(account.apartment_id))
  }

  claim succeeds == db.funds.has(repair_id)
  claim if succeeds { is_summary_of(db, repair_id, viewer.apartment_ids, result) }
  claim if fails refusal { identical(refusal, deleted_repair()) }

  // This follows from `is_summary_of`, and is what the proof of `offers.make` needs of it.
  claim if succeeds {
    Totals { needed, offered, is_canceled, .. } = result.totals
    needed >= 0
      and (needed == 0 or not is_canceled)
      and result.own.all(
        it => it.room_to_offer == max(0, needed - it.unpaid - (offered - it.offered))
      )
  }

  all = open_books(db, repair_id)
  own_stakes = all.fund.stakes.filter(stake => viewer.apartment_ids.has(stake.apartment_id))
  Summary { totals: all.totals(), shares: all.shares(), own: own_stakes.map(it => all.account(it)) }
}

// One account, for someone who has that apartment or is a treasurer.
pub fn account(db: State, viewer: Viewer, repair_id: Str, apartment_id: Str) -> Account {
  claim if succeeds {
    viewer.is_treasurer or viewer.apartment_ids.has(result.apartment_id)
  }

  if not viewer.is_treasurer and not viewer.apartment_ids.has(apartment_id) {
    fail calls.forbidden("That isn't your apartment.")
  }

  all = open_books(db, repair_id)
  all.account(all.fund.stakes[all.position_of(apartment_id)])
}

// Every apartment's account, which only a treasurer may see.
pub fn books_of(db: State, _treasurer: Staff, repair_id: Str) -> Books {
  claim succeeds == db.funds.has(repair_id)
  claim if succeeds { are_books_of(db, repair_id, result) }

  open_books(db, repair_id)
}

// Whether these are a repair's books as they're saved.
pub spec fn are_books_of(db: State, repair_id: Str, all: Books) -> Bool {
  all.repair_id == repair_id
    and (db.funds.row(repair_id) is some(stored) and all.fund == opened(stored))
    and (every id: Text { all.numbers.get(id) == db.apartments.row(id)?.number })
    and every id: Text { all.offers.get(id) == offer_by(db, repair_id, id) }
}

pub spec fn fund_in(db: State, repair_id: Str) -> Fund? { opened(try db.funds.row(repair_id)) }

pub spec fn offer_by(db: State, repair_id: Str, apartment_id: Str) -> Pledge? {
  opened(try db.offers.row((repair_id, apartment_id)))
}

fn open_books(db: State, repair_id: Str) -> Books {
  claim succeeds == db.funds.has(repair_id)
  claim if succeeds { are_books_of(db, repair_id, result) }
  claim if fails refusal { identical(refusal, deleted_repair()) }

  stored = db.funds.get(repair_id) else fail deleted_repair()
  fund = opened(stored)
  numbers = Map.of(db.apartments.all().to_list(), ((id, it)) => (id, Text(it.number)))
  rows = db.offers.all().under(repair_id).to_list()
  offers = Map.of(rows, ((key, row)) => (key.1, opened(row)))
  Books { repair_id, fund, numbers, offers }
}

// ## Entries

pub data FoundEntry { repair_id: Text, id: Text, apartment_id: Text, entry: Entry }

// Oldest first.
pub fn entries(db: State, _treasurer: Staff, repair_id: Str) -> List<FoundEntry> {
  // It has each of the repair's entries, and no other.
  claim every found in result {
    db.entries.row((repair_id, found.id)) is some(row) and opened(row) == found.entry
  }

  claim every id: Text {
    if db.entries.row((repair_id, id)) is some(row) {
      result.any(found => found.entry == opened(row))
    }
  }

  db.entries.all().under(repair_id).to_list().map(((key, row)) => open_entry(key, row))
}

pub fn entry(db: State, _treasurer: Staff, repair_id: Str, id: Str) -> FoundEntry {
  open_entry((repair_id, id), db.entries.get((repair_id, id)) else fail calls.not_found())
}

pub fn own_entries(db: State, viewer: Viewer) -> List<FoundEntry> {
  claim result.all(found => viewer.apartment_ids.has(found.apartment_id))

  rows_of(db, viewer.apartment_ids).map(((key, row)) => open_entry(key, row))
}

// These apartments' entries, unopened.
pub fn rows_of(db: State, apartment_ids: [Text]) -> List<((Text, Text), Private<Entry>)> {
  claim result.all(((key, row)) => apartment_ids.has(row.owner) and db.entries.row(key) == row)

  apartment_ids.flat_map(id => db.entries.all_with_key(it => it.apartment, id).to_list())
}

fn open_entry(key: (Text, Text), row: Private<Entry>) -> FoundEntry {
  FoundEntry { repair_id: key.0, id: key.1, apartment_id: row.owner, entry: opened(row) }
}
