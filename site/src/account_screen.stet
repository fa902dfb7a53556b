// Where someone changes their name or their password.
import editing { Draft }
import messages { translate }
import widgets/toasts
import ../../share/values { Name }
import ../../src/account
import ./layout { Field }
import ./shell { Shell }

view AccountScreen() at "/account" in Shell {
  live me = await Server.account.me()
  var is_changed = false

  <title>{translate("Name and password")}</title>
  <main class="flow narrow">
    <h1>{translate("Name and password")}</h1>
    <NameForm name={@me.name}/>
    <form
      class="card"
      on.submit={
        @is_changed = false
        await Server.account.change_password(form)
        form.reset()
        @is_changed = true
      }
    >
      <Field
        label={translate("Current password")}
        name="old_password"
        type="password"
        required
        autocomplete="current-password"
      />
      <Field
        label={translate("New password")}
        name="new_password"
        type="password"
        required
        autocomplete="new-password"
      />
      <button class="primary">{translate("Change password")}</button>
      <p role="status">
        if @is_changed { {translate("Your password has been changed.")} }
      </p>
    </form>
  </main>
}

view NameForm(name: Name) {
  var draft = Draft.of(name)

  <form
    class="card"
    edits={edit @draft}
    key={1}
    on.submit={
      await Server.account.rename(form)
      toasts.show(translate("Saved."), kind: :success)
    }
  >
    <Field label={translate("Name")} value={edit @draft} dir="auto" autocomplete="name" required/>
    <button>{translate("Change name")}</button>
  </form>
}
