// An account's figures with its surplus included, which is what its receipts add up to, but for any
// deduction.
import messages
import ../../share/accounts { Account }
import ./wording { pounds }

table Say                  | text: Literal? {
  of_surplus(amount: Text) | `{amount} is surplus`
  after(amount: Text)      | `after {amount} deducted`
}

Say is translated

pub fn all_paid(account: Account) -> Int { account.paid + account.surplus }
pub fn all_returned(account: Account) -> Int { account.returned + account.surplus_returned }
pub fn all_ready(account: Account) -> Int { account.ready + account.surplus_ready }

// A table's cell for what an apartment has paid.
pub view AllPaid(account: Account) {
  <span class="two-lines">
    <span>{pounds(all_paid(account))}</span>
    if account.surplus > 0 { <small>{say(:of_surplus(pounds(account.surplus)))}</small> }
    if account.deducted > 0 { <small>{say(:after(pounds(account.deducted)))}</small> }
  </span>
}
