// Where the treasurer sets up the building and its apartments.
import editing { Draft }
import icons { Icon }
import messages { translate }
import extra/data_table
import widgets/toasts
import ../../src/apartments { BuildingDetails, Listed }
import ./apartment_forms { AddApartment, AddFloors, EditApartment }
import ./layout { Empty, Field, Heading }
import ./owner { Owner }
import ./shell { Shell }
import ./wording { apartment_name, floor_name }

type OpenForm = floors | apartment | editor(id: Text)

table Say             | text: Literal? {
  count(n: Int)       | `{n, plural, =0 {No apartments yet} one {# apartment} other {# apartments}}`
  editing(name: Text) | `Edit {name}`
}

Say is translated

view BuildingScreen() at "/building" in Shell {
  live listed = await Server.apartments.list()
  live building = await Server.apartments.building()
  var open_form: OpenForm? = none

  <main class="flow">
    <Heading title={translate("Building")} subtitle={say(:count(@listed.size))}>
      <button on.click={@open_form = :apartment}>{translate("Add one apartment")}</button>
      <button class="primary" on.click={@open_form = :floors}>
        <Icon name={icons.layers}/>
        {translate("Add floors")}
      </button>
    </Heading>
    <div class="main-and-side">
      if @listed.is_empty() {
        <Empty icon={icons.building} title={translate("Start with the floors")}>
          <p>
            {translate(
              "Say how many floors and apartments there are. You can change each one later."
            )}
          </p>
        </Empty>
      } else {
        <ApartmentTable listed={@listed} on.edit={@open_form = :editor(value)}/>
      }
      <BuildingForm building={@building}/>
    </div>
  </main>

  match @open_form {
    some(:floors) => <AddFloors on.close={@open_form = none}/>
    some(:apartment) => <AddApartment on.close={@open_form = none}/>
    some(:editor(id)) => if @listed.first_where(it => it.id == id) is some(found) {
      <EditApartment listed={found} on.close={@open_form = none}/>
    }
    none => {}
  }
}

view ApartmentTable(listed: List<Listed>, on.edit: Text) {
  live columns = [
    data_table.column("details.number", translate("Apartment")),
    data_table.column("details.floor", translate("Floor")),
    data_table.column("details.owner", translate("Owner")),
    data_table.column("details.phone", translate("Phone")),
    data_table.actions_column(translate("Edit")),
  ]
  live table = data_table.table(listed, it => it.id, @columns)

  <div class="stack">
    <data_table.Search table={@table}/>
    <data_table.Table table={@table} label={translate("Apartments")}>
      view cell(row, field) {
        match field {
          "details.number" => {
            <strong>{row.details.number}</strong>
            if row.details.is_left_out {
              " "
              <span class="badge">{translate("Left out")}</span>
            }
          }
          "details.floor" => "{floor_name(row.details.floor)}"
          "details.owner" => <Owner name={row.details.owner} is_abroad={row.details.is_abroad}/>
          "details.phone" => <bdi dir="ltr">{row.details.phone}</bdi>
          else => <button
            class="ghost icon small"
            aria-label={say(:editing(apartment_name(row.details.number)))}
            on.click={on.edit(row.id)}
          >
            <Icon name={icons.pencil}/>
          </button>
        }
      }
    </data_table.Table>
    <data_table.Footer table={@table}/>
  </div>
}

view BuildingForm(building: BuildingDetails) {
  var draft = Draft.of(building)

  <form
    class="card"
    edits={edit @draft}
    key={1}
    on.submit={
      await Server.apartments.update_building(form)
      toasts.show(translate("Saved."), kind: :success)
    }
  >
    <h2>{translate("What residents see")}</h2>
    <Field label={translate("Building's name")} value={edit @draft.name} required/>
    <div>
      <label>
        {translate("How to pay")}
        <textarea value={edit @draft.how_to_pay} dir="auto" rows="4"></textarea>
      </label>
      <small class="muted">
        {translate("Such as your InstaPay address, or when to bring cash.")}
      </small>
    </div>
    <footer><button>{translate("Save details")}</button></footer>
  </form>
}
