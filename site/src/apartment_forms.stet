// The dialogs that add and edit apartments.
import calls
import editing { Draft }
import messages { translate }
import page
import widgets/dialog
import ../../src/apartments { Details, Listed }
import ./layout { Field, FormButtons, FormDialog }
import ./wording { apartment_name }

pub view AddFloors(on.close) {
  var form_id = page.uuid()

  <FormDialog title={translate("Add floors")} on.close={on.close()}>
    <form
      on.submit={
        await Server.apartments.add_floors(form, _form_id: @form_id)
        on.close()
      }
    >
      <div class="pair">
        <Field label={translate("Lowest floor")} name="lowest" type="number" value="0" required/>
        <Field label={translate("Highest floor")} name="highest" type="number" required autofocus/>
      </div>
      <Field
        label={translate("Apartments on each floor")}
        name="per_floor"
        type="number"
        value="2"
        required
      />
      <p class="muted">
        {translate(
          "The ground floor is 0. Its apartments are numbered G1, G2, and the next floor's 101, 102."
        )}
      </p>
      <FormButtons save={translate("Add apartments")} on.cancel={on.close()}/>
    </form>
  </FormDialog>
}

pub view AddApartment(on.close) {
  var form_id = page.uuid()
  var draft = Draft<Details>.blank()

  <FormDialog title={translate("Add one apartment")} on.close={on.close()}>
    <form
      edits={edit @draft}
      key={1}
      on.submit={
        await Server.apartments.add(form, _form_id: @form_id)
        on.close()
      }
    >
      <ApartmentFields draft={edit @draft}/>
      <FormButtons save={translate("Save")} on.cancel={on.close()}/>
    </form>
  </FormDialog>
}

pub view EditApartment(listed: Listed, on.close) {
  var form_id = page.uuid()
  live decision = calls.deciding_on(listed)
  var draft = Draft.of(listed.details)

  action remove() {
    skip if running

    question = translate("Remove this apartment?")
    if await dialog.confirm(question, accept: translate("Remove"), is_destructive: true) {
      await Server.apartments.remove(@decision.seen)
      await on.close()
    }
  }

  <FormDialog title={apartment_name(listed.details.number)} on.close={on.close()}>
    <form
      edits={edit @draft}
      key={listed.id}
      on.submit={
        await Server.apartments.update(listed.id, form, _form_id: @form_id)
        on.close()
      }
    >
      <ApartmentFields draft={edit @draft}/>
      <FormButtons save={translate("Save")} on.cancel={on.close()}>
        <button type="button" class="ghost danger end" on.click={remove()}>
          {translate("Remove apartment")}
        </button>
      </FormButtons>
    </form>
  </FormDialog>
}

view ApartmentFields(edit draft: Draft<Details>) {
  <div class="pair">
    <Field label={translate("Number")} value={edit @draft.number} required/>
    <Field
      label={translate("Floor (0 is the ground)")}
      type="number"
      value={edit @draft.floor}
      required
    />
  </div>
  <Field label={translate("Owner's name")} value={edit @draft.owner} dir="auto"/>
  <Field
    label={translate("Owner's phone")}
    type="tel"
    value={edit @draft.phone}
    autocomplete="off"
  />
  <label>
    <input type="checkbox" checked={edit @draft.is_abroad}/>
    {translate("The owner lives abroad")}
  </label>
  <label>
    <input type="checkbox" checked={edit @draft.is_left_out}/>
    {translate("Leave this apartment out of new repairs")}
  </label>
}
