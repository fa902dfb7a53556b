// What the treasurer should find in the box.
import fields
import server/backend { Staff }
import ./access { fund_in }
import ./state { State }

// `surplus` is only what hasn't been handed back.
pub data Holding { key repair_id: Text, repair: Text, with_treasurer: Int, surplus: Int, cash: Int }

pub Holding is fields.Fields

pub data CashToHold { repairs: List<Holding>, total: Int }

// The newest repair is first.
export query to_hold(treasurer: Staff, db: State) -> CashToHold {
  repairs = db.repairs.all().reversed().keys().map(id => holding(db, treasurer, id))
  CashToHold { repairs, total: repairs.sum(it => it.cash) }
}

fn holding(db: State, treasurer: Staff, repair_id: Str) -> Holding {
  // It's all that the apartments are out of pocket, less what has gone to the contractor.
  claim if succeeds {
    fund_in(db, repair_id) is some(saved)
      and result.cash == saved.stakes.sum(it => it.out_of_pocket()) - saved.spent
      and result.cash == saved.cash_to_hold()
  }

  money = access.books_of(db, treasurer, repair_id).fund
  Holding {
    repair_id,
    repair: access.repair(db, repair_id).title,
    with_treasurer: money.with_treasurer(),
    surplus: money.surplus_ready(),
    cash: money.cash_to_hold(),
  }
}
