// What the server saves, and the rules that it follows. Rows are held in memory, and each change is
// synced to a log on disk before the reply is sent.
part money_rules

import time
import unicode
import server/members
import server/private_rows
import server/private_rows { Private }
import server/saved_state
import server/store
import ../share/shares { Work }
import ../share/values { Amount, ApartmentNumber, Floor, Name, Note, OptionalName, Phone, Reason }
import ./fund { Fund, Stake }
import ./pledge { Pledge }
import ./roles { Role }

pub data Building { name: Name = "Our Tower", how_to_pay: Note = "" }

// The owner needn't have an account, so the treasurer keeps their name and phone here.
pub data Apartment {
  number: ApartmentNumber,
  floor: Floor,
  owner: OptionalName = "",
  phone: Phone = "",
  is_abroad: Bool = false,
  is_left_out: Bool = false,  // of new repairs, as the doorman's room may be
}

// `number_key` isn't unique, since a building may have saved both "101" and "١٠١".
pub data ApartmentIndexes { number: store.Index<Text>, number_key: store.Index<Text> }

pub ApartmentIndexes is store.Indexes<Text, Apartment> {
  fn add_keys(edit self, _id: Text, apartment: Apartment) {
    @number.add_unique(unicode.name_key(apartment.number))
    @number_key.add(number_key(apartment.number))
  }
}

// Two numbers name the same apartment if they only differ in case, or in the script of their
// digits.
pub fn number_key(number: Str) -> Text {
  var key = ""
  for character in unicode.name_key(number).chars {
    if unicode.digit_value(character) is some(digit) {
      key.add("{digit}")
    } else {
      key.push_char(character)
    }
  }

  key
}

// What every resident may know of a repair. Its money is in a Fund.
pub data Repair {
  title: Name,
  description: Note,
  work: Work,
  pay_by: time.Date?,
  opened_at: Moment,
  is_fixed: Bool = false,
}

pub type Direction = received | handed_back | surplus_handed_back
pub type Method = cash | instapay | wallet | bank

// `voider_name` is to `voided_by` as an entry's `recorder_name` is to its `recorded_by`. If a
// payment was voided by a move, `moved_to` is the id of the entry that replaced it.
pub data Voiding {
  reason: Reason,
  voided_at: Moment,
  voided_by: Text,
  voider_name: Text? = none,
  moved_to: Text? = none,
}

// Money that passed between the treasurer and an apartment. `recorded_by` is a user's id, and
// `recorder_name` is the name that they had then, which entries from early releases lack.
// `moved_from` is the id of the entry that a move replaced with this one. Neither entry names the
// other's apartment, since each is its own residents' to read.
pub data Entry {
  direction: Direction,
  amount: Amount,
  method: Method,
  note: Note,
  recorded_at: Moment,
  recorded_by: Text,
  recorder_name: Text? = none,
  voiding: Voiding? = none,
  is_correction: Bool = false,
  moved_from: Text? = none,
}

pub data EntryIndexes { apartment: store.Index<Text> }

pub EntryIndexes is store.Indexes<(Text, Text), Private<Entry>> {
  fn add_keys(edit self, _key: (Text, Text), entry: Private<Entry>) { @apartment.add(entry.owner) }
}

pub type Flow = paid | refunded

// Money that passed between the treasurer and a contractor, which every resident may see.
pub data ContractorEntry {
  flow: Flow,
  contractor: Name,
  amount: Amount,
  method: Method,
  note: Note,
  recorded_at: Moment,
  recorded_by: Text,
  recorder_name: Text,
  voiding: Voiding? = none,
}

// A change of price once money had come in, which every resident may see.
pub data Revision {
  old_price: Amount,
  new_price: Amount,
  reason: Reason,
  revised_at: Moment,
  revised_by: Text,
  reviser_name: Text,
}

pub type State {
  pub names: store.Table<Text, Name> = store.Table(),  // by user id
  pub building: Building = Building {},
  pub apartments: store.Table<Text, Apartment, store.InMemory, ApartmentIndexes> = store.Table(),

  // By user id: the ids of their apartments, and where a newcomer says that they live.
  pub homes: store.Table<Text, List<Text>> = store.Table(),
  pub requests: store.Table<Text, Name> = store.Table(),

  // Both are by the repair's id.
  pub repairs: store.Table<Text, Repair> = store.Table(),
  pub funds: store.Table<Text, Private<Fund>> = store.Table(),

  // By the repair's id and the entry's. Each belongs to its apartment.
  pub entries: store.Table<(Text, Text), Private<Entry>, store.InMemory, EntryIndexes> =
    store.Table(),

  // By the repair's id and the apartment's. Paying an offer doesn't change its row, so voiding that
  // payment opens it again.
  pub offers: store.Table<(Text, Text), Private<Pledge>> = store.Table(),

  // By the repair's id and the entry's.
  pub spending: store.Table<(Text, Text), ContractorEntry> = store.Table(),

  // By the repair's id, and how many revisions it had before.
  pub revisions: store.Table<(Text, Int), Revision> = store.Table(),
}

pub State is store.Tables

// A fund shows who hasn't paid, so it belongs to no apartment.
pub const treasury = "treasury"

pub fn State.add_fund(edit self, repair_id: Str, take fund: Fund) {
  @funds.insert(repair_id, Private(treasury, fund))
}

pub fn State.put_fund(edit self, repair_id: Str, take fund: Fund) {
  @funds.put(repair_id, Private(treasury, fund))
}

pub fn State.add_entry(edit self, repair_id: Str, id: Str, apartment_id: Str, take entry: Entry) {
  @entries.insert((repair_id, id), Private(apartment_id, entry))
}

pub fn State.put_entry(edit self, repair_id: Str, id: Str, apartment_id: Str, take entry: Entry) {
  @entries.put((repair_id, id), Private(apartment_id, entry))
}

pub fn State.put_offer(edit self, repair_id: Str, apartment_id: Str, take offer: Pledge) {
  @offers.put((repair_id, apartment_id), Private(apartment_id, offer))
}

pub const database = saved_state.Database<State>.new()

// Users sign in with an email address that they've shown is theirs. Their session is in a cookie.
pub const store_options: saved_state.Options = saved_state.Options {
  members: members.Options {
    token_transport: :cookie,
    names: :confirmed_emails,
    top_role: Role.treasurer.rank(),  // so that a new treasurer can take over from the last
  },
}

pub State is saved_state.Stored {
  keeps_members = true
  keeps_jobs = true
  staff_role = Role.treasurer.rank()

  // This runs after every change, whichever mutation, job or sign-up made it. If a rule is broken,
  // nothing is saved.
  fn rules(before: State, after: State, edit tx: saved_state.Tx) {
    State {
      names,
      building,
      apartments,
      homes,
      requests,
      repairs,
      funds,
      entries,
      offers,
      spending,
      revisions,
    } = after

    is_treasurer = tx.role >= Role.treasurer.rank()

    only_own_name = names.all_changes(before.names, (user_id, _, _) => user_id == tx.user_id)
      and requests.all_changes(before.requests, (user_id, _, _) => user_id == tx.user_id)
    kept_names = tx.keeps_rule(
      "only a treasurer can set someone else's name or request",
      is_treasurer or only_own_name,
    )
    proved require kept_names

    same_building = building == before.building
      and apartments.all_changes(before.apartments, (_, _, _) => false)
      and homes.all_changes(before.homes, (_, _, _) => false)
    kept_building = tx.keeps_rule(
      "only a treasurer can change the building, or who lives where",
      is_treasurer or same_building,
    )
    proved require kept_building

    same_books = repairs.all_changes(before.repairs, (_, _, _) => false)
      and funds.all_changes(before.funds, (_, _, _) => false)
      and entries.all_changes(before.entries, (_, _, _) => false)
      and spending.all_changes(before.spending, (_, _, _) => false)
      and revisions.all_changes(before.revisions, (_, _, _) => false)
    kept_books =
      tx.keeps_rule("only a treasurer can change a repair or its money", is_treasurer or same_books)
    proved require kept_books

    own_offers = offers.all_changes(before.offers, ((repair_id, apartment_id), was, offer) => {
      is_own = before.homes.get(tx.user_id) is some(ids) and ids.has(apartment_id)

      if offer is some(made) {
        added_back =
          deducted(before, repair_id, apartment_id) - deducted(after, repair_id, apartment_id)
        made.owner == apartment_id
          and (is_own or (is_treasurer and offers_no_more(was, made, added_back)))
      } else {
        is_own or is_treasurer
      }
    })

    kept_offers = tx.keeps_rule("nobody makes an offer in another apartment's name", own_offers)
    proved require kept_offers

    only_voided = entries.all_changes(before.entries, (_, was, now) => is_added_or_voided(was, now))
      and spending.all_changes(before.spending, (_, was, now) => {
        was is none or (now is some(later) and was == ContractorEntry { ..later, voiding: none })
      })

    kept_entries = tx.keeps_rule("an entry is never edited or removed, only voided", only_voided)
    proved require kept_entries

    only_added = revisions.all_changes(before.revisions, (_, was, _) => was is none)
    kept_revisions = tx.keeps_rule("a revision is never edited or removed", only_added)
    proved require kept_revisions

    still_named = apartments.all_changes(before.apartments, (id, _, now) => {
      now is not none or entries.count_by(it => it.apartment, id) == 0
    })

    kept_named = tx.keeps_rule("an apartment that has entries isn't removed", still_named)
    proved require kept_named

    same_shares = funds.all_changes(before.funds, (id, was, now) => {
      keeps_shares(was, now) or is_revised(was, now, added_revision(before, after, id))
    })

    kept_shares = tx.keeps_rule("only a revision changes shares that hold money", same_shares)
    proved require kept_shares

    stays_off = funds.all_changes(before.funds, (_, was, now) => stays_canceled(was, now))
    kept_canceled = tx.keeps_rule("canceling a repair is final", stays_off)
    proved require kept_canceled

    same_mark = funds.all_changes(before.funds, (id, _, _) => {
      not is_paid_for(after, id) or is_marked_fixed(after, id) == is_marked_fixed(before, id)
    })

    kept_mark = tx.keeps_rule("money that leaves a repair funded leaves its mark alone", same_mark)
    proved require kept_mark
  }

  // A release also tests this on the rows that it starts with.
  fn invariants(before: State, after: State, edit checks: saved_state.Checks) {
    // An entry's repair needn't be added up again if the first line has done that.
    adds_up = after.funds.all_changes(before.funds, (id, _, _) => matches_entries(after, id))
      and after.entries.all_changes(before.entries, ((id, _), _, _) => {
        after.funds.get(id) != before.funds.get(id) or matches_entries(after, id)
      })

    checks.guard_rule("each account equals its entries that aren't voided", adds_up)

    spent_adds_up = after.funds.all_changes(before.funds, (id, _, _) => matches_spending(after, id))
      and after.spending.all_changes(before.spending, ((id, _), _, _) => {
        after.funds.get(id) != before.funds.get(id) or matches_spending(after, id)
      })

    checks.guard_rule("what's spent equals the contractor's unvoided entries", spent_adds_up)

    paired = after.repairs.all_changes(before.repairs, (id, _, _) => keeps_pair(before, after, id))
      and after.funds.all_changes(before.funds, (id, _, _) => keeps_pair(before, after, id))
    kept_paired = checks.keeps_rule("each repair has a fund, and each fund has a repair", paired)
    proved require kept_paired

    // A mark can be put wrong by a change to its repair, or by one to its money.
    only_funded = after.repairs.all_changes(
      before.repairs,
      (id, _, _) => keeps_mark_right(before, after, id),
    ) and after.funds.all_changes(before.funds, (id, _, _) => keeps_mark_right(before, after, id))
    kept_funded =
      checks.keeps_rule("a repair that's marked fixed is funded, and isn't canceled", only_funded)
    proved require kept_funded
  }
}
