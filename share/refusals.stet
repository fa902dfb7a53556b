// A refusal that the page gives before it asks, and the server gives in any case.
import calls { CallError }

pub fn still_spent(spent: Int) -> CallError {
  calls.invalid(
    `The contractor has been paid EGP {spent}, so this can't be canceled. Record his refund, or revise the price down to what he keeps, so that everyone shares the loss.`
  ).with_value("spent", spent.with_commas())
}
