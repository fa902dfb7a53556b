// What's the same about voiding any entry, whether it's an apartment's or a contractor's.
import calls
import fields
import server/backend { Tx }
import ../share/values { Reason }
import ./account
import ./state { State, Voiding }

pub fn check_not_voided(voiding: Voiding?) {
  if voiding is not none { fail calls.invalid("That entry has already been voided.") }
}

// What's saved on an entry that's voided now, in the name that whoever called has.
pub fn mark(db: State, tx: Tx, reason: Reason) -> Voiding {
  Voiding {
    reason,
    voided_at: tx.now,
    voided_by: tx.user_id,
    voider_name: db.names.get(tx.user_id),
  }
}

// What a receipt shows of that.
pub data Voided { reason: Text, name: Text, at: Moment }

pub Voided is fields.Fields

pub fn Voided.new(db: State, voiding: Voiding) -> Voided {
  Voided {
    reason: voiding.reason,
    name: voiding.voider_name else account.name_of(db, voiding.voided_by),
    at: voiding.voided_at,
  }
}
