// One repair: what's still needed, and how it's divided.
import locale
import messages { translate }
import ../../share/accounts { Account }
import ../../src/account
import ../../src/contractor { Receipt }
import ../../src/ledger
import ../../src/repairs { Shown }
import ../../src/revisions { Revised }
import ./contractor_panel { ContractorPanel }
import ./funding { BuildingTotals, Deadline, Progress, StageBadge, WorkTile, percent_of }
import ./own_account { OwnAccount }
import ./repair_actions { RepairActions }
import ./repair_books { RepairBooks }
import ./revisions_table { RevisionsTable }
import ./shell { Shell }
import ./tower { Light, Tower }
import ./wording { how_divided, work_name }

view RepairScreen(id: Text) at "/repairs/{id}" in Shell {
  live me = await Server.account.me()
  live repair = await Server.repairs.one(id)
  live receipts = await Server.contractor.receipts(id)
  live revised = await Server.revisions.list(id)

  <title>{@repair.details.title}</title>
  <main class="flow">
    <header>
      <Title repair={@repair}/>
      if @me.is_treasurer { <RepairActions repair={@repair}/> }
    </header>
    if @me.is_treasurer {
      <ForTreasurer repair={@repair} how_to_pay={@me.how_to_pay}>
        <PublicRecord repair={@repair} receipts={@receipts} revised={@revised} is_treasurer={true}/>
      </ForTreasurer>
    } else {
      <ForResident repair={@repair} how_to_pay={@me.how_to_pay}>
        <PublicRecord
          repair={@repair}
          receipts={@receipts}
          revised={@revised}
          is_treasurer={false}
        />
      </ForResident>
    }
  </main>
}

view ForResident(repair: Shown, how_to_pay: Str, children: view()) {
  live lights = Map.of(repair.summary.own, account => (account.number, Light.own))

  <div class="main-and-side">
    <div class="stack sections">
      <Overview repair={repair}/>
      <OwnAccounts repair={repair} how_to_pay={how_to_pay}/>
      children()
    </div>
    <Division repair={repair} lights={@lights}>
      if not @lights.is_empty() { {translate("The lit window is yours.")} }
    </Division>
  </div>
}

view ForTreasurer(repair: Shown, how_to_pay: Str, children: view()) {
  live holders = Server.ledger.accounts(repair.id)
  live lights = Map.of(@holders else [], it => (it.account.number, light_for(it.account)))

  <div class="main-and-side">
    <div class="stack sections">
      <Overview repair={repair}/>
      if @holders is some(loaded) { <RepairBooks repair={repair} holders={loaded}/> }
      children()
      <OwnAccounts repair={repair} how_to_pay={how_to_pay}/>
    </div>
    <Division repair={repair} lights={@lights}>
      {translate("A window lights up when its share is paid. Only you see that.")}
    </Division>
  </div>
}

fn light_for(account: Account) -> Light {
  if account.paid >= account.share { return :paid }
  if account.paid > 0 { :part_paid } else { :unpaid }
}

view Overview(repair: Shown) {
  <div class="card stack">
    <Progress repair={repair}/>
    <BuildingTotals totals={repair.summary.totals}/>
    if not repair.details.description.is_blank() {
      <p class="description" dir="auto">{repair.details.description}</p>
    }
  </div>
}

view PublicRecord(
  repair: Shown,
  receipts: List<Receipt>,
  revised: List<Revised>,
  is_treasurer: Bool,
) {
  <ContractorPanel repair={repair} receipts={receipts} is_treasurer={is_treasurer}/>
  if not revised.is_empty() { <RevisionsTable revisions={revised}/> }
}

view OwnAccounts(repair: Shown, how_to_pay: Str) {
  for account in repair.summary.own {
    <OwnAccount account={account} stage={repair.stage} how_to_pay={how_to_pay}/>
  }
}

view Title(repair: Shown) {
  <div class="repair-title">
    <WorkTile repair={repair}/>
    <hgroup>
      <h1><bdi>{repair.details.title}</bdi></h1>
      <p class="row">
        <StageBadge repair={repair}/>
        "{work_name(repair.details.work)} · {locale.moment_date(repair.opened_at)}"
        <Deadline repair={repair}/>
      </p>
    </hgroup>
  </div>
}

// The tower and its caption. The children say what a lit window means.
view Division(repair: Shown, lights: Map<Text, Light>, children: view()) {
  live totals = repair.summary.totals
  live percent = if @totals.is_canceled { 0 } else { percent_of(@totals.received, @totals.price) }

  <aside class="stack division">
    <Tower shares={repair.summary.shares} lights={lights} percent={@percent}/>
    <p class="muted">
      "{translate("Each apartment's share, in pounds.")} {how_divided(repair.details.work)} "
      children()
    </p>
  </aside>
}
