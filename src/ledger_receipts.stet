// The entries as people read them.
part of ledger

// The other apartment in a move, which has no number for a reader who may not see its receipts.
pub data OtherEnd { number: Text? }

pub OtherEnd is fields.Fields

pub data Line {
  key id: Text,
  repair_id: Text,
  repair: Text,
  number: Text,
  direction: Direction,
  amount: Int,
  method: Method,
  note: Text,
  is_correction: Bool,
  recorded_at: Moment,
  recorded_by: Text,
  voided: Voided?,
  moved_from: OtherEnd?,
  moved_to: OtherEnd?,
}

pub Line is fields.Fields

// Newest first.
export query of_repair(treasurer: Staff, db: State, repair_id: Text) -> List<Line> {
  lines_for(db, access.entries(db, treasurer, repair_id).reversed())
}

// The entries of the user's own apartments, newest first.
export query own(user: User, db: State) -> List<Line> {
  found = access.own_entries(db, access.viewer(db, user))
  lines_for(db, found.sorted_by(it => Text(it.id)).reversed())
}

// A move only names its other apartment if that receipt is among these too.
fn lines_for(db: State, visible: [FoundEntry]) -> List<Line> {
  owners = Map.of(visible, it => (it.id, it.apartment_id))
  visible.map(it => line_for(db, it, owners))
}

// `owners` has each visible entry's apartment, by their ids.
fn other_end(db: State, owners: Map<Text, Text>, entry_id: Str) -> OtherEnd {
  apartment_id = owners.get(entry_id) else return OtherEnd { number: none }
  OtherEnd { number: db.apartments.get(apartment_id)?.number else "" }
}

fn line_for(db: State, found: FoundEntry, owners: Map<Text, Text>) -> Line {
  entry = found.entry
  Line {
    id: found.id,
    repair_id: found.repair_id,
    repair: access.repair(db, found.repair_id).title,
    number: db.apartments.get(found.apartment_id)?.number else "",
    direction: entry.direction,
    amount: entry.amount,
    method: entry.method,
    note: entry.note,
    is_correction: entry.is_correction,
    recorded_at: entry.recorded_at,
    recorded_by: entry.recorder_name else account.name_of(db, entry.recorded_by),
    voided: entry.voiding.map(it => Voided(db, it)),
    moved_from: entry.moved_from.map(id => other_end(db, owners, id)),
    moved_to: entry.voiding?.moved_to.map(id => other_end(db, owners, id)),
  }
}
