// The dialogs that invite someone, and that give them their apartments.
import calls
import messages { translate }
import page
import text_search
import widgets/combobox { Option }
import ../../src/apartments { Listed }
import ../../src/people { Person }
import ./layout { Field, FormButtons, FormDialog }
import ../../src/homes

pub view Invite(listed: List<Listed>, on.close) {
  var form_id = page.uuid()
  var chosen: List<Text> = []

  <FormDialog title={translate("Invite someone")} on.close={on.close()}>
    // allow(unchecked-edit): an invitation starts blank, and the list only offers apartments.
    <form
      on.submit={
        await Server.people.invite(form, _form_id: @form_id)
        on.close()
      }
    >
      <Field label={translate("Their name")} name="name" required autocomplete="off"/>
      <Field
        label={translate("Their email")}
        name="email"
        type="email"
        required
        autocomplete="off"
      />
      <ApartmentPicker listed={listed} chosen={edit @chosen}/>
      <label>
        {translate("Their role")}
        <select name="role">
          <option value="resident">{translate("Resident")}</option>
          <option value="treasurer">{translate("Treasurer")}</option>
        </select>
      </label>
      <FormButtons save={translate("Send invitation")} on.cancel={on.close()}/>
    </form>
  </FormDialog>
}

pub view ChooseApartments(person: Person, listed: List<Listed>, on.close) {
  var form_id = page.uuid()
  live decision = calls.deciding_on(person.apartment_ids)
  var chosen = person.apartment_ids

  <FormDialog title={person.name} on.close={on.close()}>
    <form
      on.submit={
        await Server.homes.assign(person.id, @decision.seen, form, _form_id: @form_id)
        on.close()
      }
    >
      <ApartmentPicker listed={listed} chosen={edit @chosen}/>
      <p class="muted">
        {translate(
          "They'll see each apartment's whole account, including what was paid before they came."
        )}
      </p>
      <FormButtons save={translate("Save")} on.cancel={on.close()}/>
    </form>
  </FormDialog>
}

view ApartmentPicker(listed: List<Listed>, edit chosen: List<Text>) {
  var search = ""
  live options = listed.map(option_for)

  <div>
    <label for="apartment-picker">{translate("Their apartments")}</label>
    <combobox.MultiSelect
      id="apartment-picker"
      name="apartment_ids"
      chosen={@options.filter(it => @chosen.has(it.value))}
      options={@options.filter(it => text_search.contains(it.label, @search))}
      on.search={@search = value}
      on.change={@chosen = value.map(it => it.value)}
    />
  </div>
}

fn option_for(listed: Listed) -> Option {
  details = listed.details
  label: Text = if details.owner.is_blank() {
    details.number
  } else {
    "{details.number} · {details.owner}"
  }

  Option { value: listed.id, label }
}
