// The first screen: every repair, with those that need money first.
import icons { Icon }
import locale
import messages { translate }
import ../../src/account
import ../../src/repairs { Shown }
import ../../src/unpaid
import ./funding { Deadline, Progress, StageBadge, WorkTile }
import ./layout { Empty, Heading }
import ./shell { Shell }
import ./statement_screen { OwnTotals }
import ./unpaid_screen { TreasurerTotals }
import ./whole_account { all_ready }
import ./wording { pounds }

table Say                   | text: Literal? {
  needed(amount: Text)      | `The building still needs {amount}.`
  you_owe(amount: Text)     | `You owe {amount}`
  coming_back(amount: Text) | `{amount} is coming back to you`
}

Say is translated

view HomeScreen() at "/" in Shell {
  live me = await Server.account.me()
  live all = await Server.repairs.list()
  live current = @all.filter(it => it.stage is :collecting) + @all.filter(it => it.stage is :funded)
  live past = @all.filter(it => it.stage is :fixed | :canceled)
  live needed = @all.sum(it => it.summary.totals.needed)

  <main class="flow">
    <Heading
      title={translate("Repairs")}
      subtitle={
        if @needed > 0 {
          say(:needed(pounds(@needed)))
        } else {
          translate("Nothing is waiting for money.")
        }
      }
    >
      if @me.is_treasurer {
        <a class="button primary" href="/repairs/new">
          <Icon name={icons.plus}/>{translate("New repair")}
        </a>
      }
    </Heading>
    if @all.is_empty() {
      <NoRepairs is_treasurer={@me.is_treasurer}/>
    } else if @me.is_treasurer {
      <WhatIsOutstanding/>
    } else {
      <OwnTotals accounts={@all.flat_map(it => it.summary.own)}/>
    }
    if not @current.is_empty() {
      <div class="repair-cards">
        for repair in @current { <RepairCard repair={repair}/> }
      </div>
    }
    if not @past.is_empty() {
      <section>
        <h2>{translate("Earlier repairs")}</h2>
        <ul class="list past">
          for repair in @past { <PastRepair repair={repair}/> }
        </ul>
      </section>
    }
  </main>
}

view WhatIsOutstanding() {
  live outstanding = Server.unpaid.list()

  if @outstanding is some(loaded) { <TreasurerTotals outstanding={loaded}/> }
}

view NoRepairs(is_treasurer: Bool) {
  <Empty icon={icons.wrench} title={translate("No repairs yet")}>
    if is_treasurer {
      <p>{translate("Set up the apartments, and then enter a repair and its price.")}</p>
      <a class="button" href="/building">{translate("Set up the building")}</a>
    } else {
      <p>{translate("When the treasurer enters one, your share will be here.")}</p>
    }
  </Empty>
}

view RepairCard(repair: Shown) {
  <article class="card stack repair-card">
    <div class="repair-title">
      <WorkTile repair={repair}/>
      <div>
        <h2><a href="/repairs/{repair.id}"><bdi>{repair.details.title}</bdi></a></h2>
        <p class="row"><StageBadge repair={repair}/><Deadline repair={repair}/></p>
      </div>
    </div>
    <Progress repair={repair}/>
    <YourPart repair={repair}/>
  </article>
}

view PastRepair(repair: Shown) {
  <li>
    <WorkTile repair={repair}/>
    <div>
      <a href="/repairs/{repair.id}"><bdi>{repair.details.title}</bdi></a>
      <small>"{locale.moment_date(repair.opened_at)} · {pounds(repair.details.price)}"</small>
    </div>
    <YourPart repair={repair}/>
    <StageBadge repair={repair}/>
  </li>
}

view YourPart(repair: Shown) {
  live own = repair.summary.own
  live owed = @own.sum(it => it.unpaid)
  live coming_back = @own.sum(it => all_ready(it) + it.awaited)

  if not @own.is_empty() {
    <p class="your-part">
      if @owed > 0 {
        <span class="status danger">{say(:you_owe(pounds(@owed)))}</span>
      }
      if @coming_back > 0 {
        <span class="status warning">{say(:coming_back(pounds(@coming_back)))}</span>
      }
      if @owed == 0 and @coming_back == 0 {
        <span class="status success">{translate("You're settled")}</span>
      }
    </p>
  }
}
