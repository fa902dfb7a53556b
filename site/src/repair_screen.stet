// One repair: what's still needed, and how it's divided.
import locale
import messages { translate }
import ../../src/account
import ../../src/repairs { Shown }
import ./funding { BuildingTotals, Deadline, Progress, StageBadge, WorkTile, percent_of }
import ./own_account { OwnAccount }
import ./repair_actions { RepairActions }
import ./shell { Shell }
import ./tower { Light, Tower }
import ./wording { how_divided, work_name }

view RepairScreen(id: Text) at "/repairs/{id}" in Shell {
  live me = await Server.account.me()
  live repair = await Server.repairs.one(id)

  <title>{@repair.details.title}</title>
  <main class="flow">
    <header>
      <Title repair={@repair}/>
      if @me.is_treasurer { <RepairActions repair={@repair}/> }
    </header>
    <div class="main-and-side">
      <div class="stack sections">
        <div class="card stack">
          <Progress repair={@repair}/>
          <BuildingTotals totals={@repair.summary.totals}/>
          if not @repair.details.description.is_blank() {
            <p class="description" dir="auto">{@repair.details.description}</p>
          }
        </div>
        for account in @repair.summary.own {
          <OwnAccount account={account} stage={@repair.stage} how_to_pay={@me.how_to_pay}/>
        }
      </div>
      <Division repair={@repair}/>
    </div>
  </main>
}

view Title(repair: Shown) {
  <div class="repair-title">
    <WorkTile repair={repair}/>
    <hgroup>
      <h1><bdi>{repair.details.title}</bdi></h1>
      <p class="row">
        <StageBadge repair={repair}/>
        "{work_name(repair.details.work)} · {locale.moment_date(repair.opened_at)}"
        <Deadline repair={repair}/>
      </p>
    </hgroup>
  </div>
}

view Division(repair: Shown) {
  live totals = repair.summary.totals
  live lights = Map.of(repair.summary.own, account => (account.number, Light.own))

  <aside class="stack division">
    <Tower
      shares={repair.summary.shares}
      lights={@lights}
      percent={if @totals.is_canceled { 0 } else { percent_of(@totals.received, @totals.price) }}
    />
    <p class="muted">
      "{translate("Each apartment's share, in pounds.")} {how_divided(repair.details.work)}"
    </p>
  </aside>
}
