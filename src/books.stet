// The figures that screens show for one repair. Only access.stet opens a repair's books.
part books_promises

import calls
import ../share/accounts { Account }
import ./fund { Fund, Stake }
import ./pledge { Pledge }

// By an apartment's id, `numbers` has its number, and `offers` any offer that it has made.
pub data Books { repair_id: Text, fund: Fund, numbers: Map<Text, Text>, offers: Map<Text, Pledge> }

// The building's totals, which every resident may see.
pub data Totals {
  price: Int,
  received: Int,
  needed: Int,
  offered: Int,
  extra: Int,
  late: Int,
  returned: Int,
  spent: Int,
  left_to_spend: Int,
  with_treasurer: Int,
  is_canceled: Bool,
}

// What an apartment is asked for, which says nothing of whether it has paid.
pub data Share { key number: Text, floor: Int, amount: Int }

pub fn Books.totals(self) -> Totals {
  claim @has_totals(result)

  Totals {
    price: @fund.price,
    received: @fund.received(),
    needed: if @fund.is_canceled { 0 } else { @fund.needed() },
    offered: @all_offered(),
    extra: @fund.extra(),
    late: @fund.late(),
    returned: @fund.returned(),
    spent: @fund.spent,
    left_to_spend: if @fund.is_canceled { 0 } else { @fund.price - @fund.spent },
    with_treasurer: @fund.with_treasurer(),
    is_canceled: @fund.is_canceled,
  }
}

pub fn Books.shares(self) -> List<Share> {
  claim @has_shares(result)

  @fund.stakes.map(stake => Share {
    number: @number_of(stake),
    floor: stake.floor,
    amount: stake.share,
  })
}

pub fn Books.accounts(self) -> List<Account> {
  claim @has_accounts(@fund.stakes, result)

  @fund.stakes.map(stake => @account(stake))
}

pub fn Books.account(self, stake: Stake) -> Account {
  claim @has_account(stake, result)

  // Whatever has been paid or voided, nobody is shown offering more than they typed.
  claim result.offered <= (@offers.get(stake.apartment_id)?.amount else 0)

  due = @fund.due(stake)
  offered = if @is_collecting() { @unpaid_offer(stake) } else { 0 }
  Account {
    repair_id: @repair_id,
    apartment_id: stake.apartment_id,
    number: @number_of(stake),
    floor: stake.floor,
    share: stake.share,
    paid: stake.paid,
    unpaid: if @fund.is_canceled { 0 } else { stake.unpaid() },
    extra: stake.extra(),
    returned: stake.returned,
    ready: due - stake.returned,
    awaited: if @fund.is_canceled { 0 } else { stake.extra() - due },
    surplus: stake.surplus,
    surplus_returned: stake.surplus_returned,
    surplus_ready: stake.surplus - stake.surplus_returned,
    deducted: stake.deducted,
    offered,
    room_to_offer: if @is_collecting() {
      max(0, @fund.needed() - stake.unpaid() - (@all_offered() - offered))
    } else {
      0
    },
  }
}

fn Books.is_collecting(self) -> Bool { not @fund.is_canceled and @fund.needed() > 0 }

fn Books.unpaid_offer(self, stake: Stake) -> Int {
  @offers.get(stake.apartment_id)?.left(stake.extra()) else 0
}

// Offers lapse once they aren't needed.
fn Books.all_offered(self) -> Int {
  if @is_collecting() { @fund.stakes.sum(stake => @unpaid_offer(stake)) } else { 0 }
}

// Where an apartment's stake is among the fund's.
pub fn Books.position_of(self, apartment_id: Str) -> Size {
  @fund.stakes.find_where(stake => stake.apartment_id == apartment_id)
    else fail calls.not_found("That apartment has no share in this repair.")
}

fn Books.number_of(self, stake: Stake) -> Text {
  @numbers.get(stake.apartment_id) else panic("an apartment that has a share isn't removed")
}
