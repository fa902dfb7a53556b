// An apartment's account, as the server sends it and the page shows it.
import fields

// One apartment's account for one repair. `ready` is what it's due and hasn't been handed yet, and
// `awaited` is the part of its extra that depends on latecomers. Only the figures that are named
// for surplus include any. `deducted` has been taken out of both `paid` and `returned`.
pub data Account {
  repair_id: Text,
  key apartment_id: Text,
  number: Text,
  floor: Int,
  share: Int,
  paid: Int,
  unpaid: Int,
  extra: Int,
  returned: Int,
  ready: Int,
  awaited: Int,
  surplus: Int,
  surplus_returned: Int,
  surplus_ready: Int,
  deducted: Int,
  offered: Int,
  room_to_offer: Int,
}

pub Account is fields.Fields

// An account as a treasurer gets it, with whom to ask about it. forms.stet explains `changes`.
pub data AccountHolder { account: Account, changes: Int, owner: Text, phone: Text, is_abroad: Bool }

pub AccountHolder is fields.Fields
