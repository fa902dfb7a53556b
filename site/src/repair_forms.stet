// The screens where the treasurer enters a repair, or edits one.
import editing { Draft }
import messages { translate }
import router
import ../../share/shares
import ../../share/shares { Work }
import ../../share/values { Pounds }
import ../../src/apartments { Listed }
import ../../src/books { Share }
import ../../src/repairs { Details }
import ./layout { Field, FormButtons, Heading }
import ./shell { Shell }
import ./tower { Tower }
import ./wording { how_divided, work_name }

view NewRepair() at "/repairs/new" in Shell {
  live listed = await Server.apartments.list()
  var draft = Draft<Details>.blank()

  <main class="flow">
    <Heading
      title={translate("New repair")}
      subtitle={translate("Residents see it, and their share, as soon as you save.")}
    />
    <div class="main-and-side">
      <form
        class="card"
        edits={edit @draft}
        key={1}
        on.submit={
          id = await Server.repairs.add(form)
          router.push("/repairs/{id}")
        }
      >
        <RepairFields draft={edit @draft} is_divided={false}/>
        <FormButtons save={translate("Divide it and save")} on.cancel={router.push("/")}/>
      </form>
      <Preview shares={preview(@listed, @draft.price.value(), @draft.work.value())}/>
    </div>
  </main>
}

view EditRepair(id: Text) at "/repairs/{id}/edit" in Shell {
  live listed = await Server.apartments.list()
  live repair = await Server.repairs.one(id)
  var draft = Draft.of(@repair.details)
  live is_same_division =
    @draft.price.value() == @repair.details.price and @draft.work.value() == @repair.details.work

  <main class="flow">
    <Heading title={translate("Edit repair")} subtitle={@repair.details.title}/>
    <div class="main-and-side">
      <form
        class="card"
        edits={edit @draft}
        key={id}
        on.submit={
          await Server.repairs.update(id, form)
          router.push("/repairs/{id}")
        }
      >
        <RepairFields
          draft={edit @draft}
          is_divided={@is_same_division and @repair.summary.totals.received > 0}
        >
          <a href="/repairs/{id}/revise">{translate("Revise the price")}</a>
        </RepairFields>
        <FormButtons save={translate("Save")} on.cancel={router.push("/repairs/{id}")}/>
      </form>
      <Preview
        shares={
          if @is_same_division {
            @repair.summary.shares
          } else {
            preview(@listed, @draft.price.value(), @draft.work.value())
          }
        }
      />
    </div>
  </main>
}

// The children say where to go once the price can't be edited.
view RepairFields(edit draft: Draft<Details>, is_divided: Bool, children: view()) {
  <Field label={translate("What needs fixing?")} value={edit @draft.title} dir="auto" required/>
  <div class="pair">
    <label>
      {translate("Kind of work")}
      <select value={edit @draft.work} disabled={is_divided}>
        for work in Work.all { <option value={work.name}>{work_name(work)}</option> }
      </select>
    </label>
    <Field
      label={translate("Price in pounds")}
      inputmode="numeric"
      value={edit @draft.price}
      disabled={is_divided}
      required
    />
  </div>
  <p class="muted">
    if is_divided {
      {
        translate(
          "Money has come in, so the shares can't be edited. If the cost has changed, revise the price instead."
        )
      }
      " "
      children()
    } else {
      {how_divided(@draft.work.value() else :elevator)}
    }
  </p>
  <Field label={translate("Pay by (optional)")} type="date" value={edit @draft.pay_by}/>
  <label>
    {translate("Details for the residents (optional)")}
    <textarea value={edit @draft.description} dir="auto" rows="4"></textarea>
  </label>
}

view Preview(shares: List<Share>) {
  <aside class="stack division">
    if shares.is_empty() {
      <p class="alert warning">
        {translate("There's nobody to share this yet. Add the apartments first.")}
      </p>
      <a class="button" href="/building">{translate("Set up the building")}</a>
    } else {
      <Tower shares={shares}/>
      <p class="muted">{translate("Each apartment's share, in pounds.")}</p>
    }
  </aside>
}

// The shares that the server would work out. They're all 0 until there's a price.
fn preview(listed: [Listed], price: Int?, work: Work?) -> List<Share> {
  paying = listed.map(it => it.details).filter(it => not it.is_left_out)
  if paying.is_empty() { return [] }
  amounts: List<Pounds> = match (price, work) {
    (some(typed), some(chosen)) => shares.divide(typed, chosen, paying.map(it => it.floor))
    else => List.filled(paying.size, 0)
  }

  List.filled_by(paying.size, at => Share {
    number: paying[at].number,
    floor: paying[at].floor,
    amount: amounts[at],
  })
}
