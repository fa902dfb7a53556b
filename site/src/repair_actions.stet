// The treasurer's buttons at the top of a repair.
import calls
import icons { Icon }
import messages { translate }
import page
import router
import widgets/dialog
import widgets/menus
import ../../share/refusals { still_spent }
import ../../src/ledger
import ../../src/repairs { Closing, Shown }
import ./wording { pounds }

table Say               | text: Literal? {
  refunds(amount: Text) | `You'll owe residents the {amount} that you've received and not handed back. This can't be undone.`
}

Say is translated

pub view RepairActions(repair: Shown) {
  live totals = repair.summary.totals
  live decision =
    calls.deciding_on(Closing { id: repair.id, stage: repair.stage, received: @totals.received })

  action cancel() {
    skip if running

    // The server would refuse, so don't first promise the residents money that's gone.
    if @totals.spent > 0 { fail still_spent(@totals.spent) }

    // The totals leave out surplus, which the treasurer holds too.
    holders = await Server.ledger.accounts(repair.id)
    surplus = holders.sum(it => it.account.surplus_ready)
    is_sure = await dialog.confirm(
      translate("Cancel this repair?"),
      detail: say(:refunds(pounds(@totals.received - @totals.returned + surplus))),
      accept: translate("Yes, cancel it"),
      decline: translate("Keep it"),
      is_destructive: true,
    )
    if is_sure { await Server.repairs.cancel(@decision.seen) }
  }

  action delete() {
    skip if running

    question = translate("Delete this repair?")
    if await dialog.confirm(question, accept: translate("Delete"), is_destructive: true) {
      await Server.repairs.delete(@decision.seen)
      router.replace("/")
    }
  }

  <div class="row">
    if repair.stage is :funded {
      <button
        class="primary"
        on.click={await Server.repairs.set_fixed(repair.id, true, page.uuid())}
      >
        <Icon name={icons.check}/>
        {translate("Mark as fixed")}
      </button>
    }
    if repair.stage is not :canceled or @totals.received == 0 {
      <menus.Menu>
        view label() {
          {translate("Manage")}
          <Icon name={icons.chevron_down}/>
        }
        if repair.stage is not :canceled {
          <menus.MenuLink href="/repairs/{repair.id}/edit">
            {translate("Edit repair")}
          </menus.MenuLink>
          <menus.MenuLink href="/repairs/{repair.id}/revise">
            {translate("Revise the price")}
          </menus.MenuLink>
        }
        if repair.stage is :fixed {
          <menus.MenuItem on.click={Server.repairs.set_fixed(repair.id, false, page.uuid())}>
            {translate("It isn't fixed yet")}
          </menus.MenuItem>
        }
        if repair.stage is :collecting | :funded {
          <menus.MenuItem on.click={cancel()}>{translate("Cancel repair")}</menus.MenuItem>
        }
        if @totals.received == 0 {
          <menus.MenuItem on.click={delete()}>{translate("Delete repair")}</menus.MenuItem>
        }
      </menus.Menu>
    }
  </div>
}
