// What someone sees after they've joined, until the treasurer gives them an apartment.
import icons { Icon }
import messages { translate }
import ../../src/homes
import ./layout { Field }

table Say            | text: Literal? {
  asked(words: Text) | `The treasurer has your message: “{words}”. This page opens when they let you in.`
}

Say is translated

pub view Waiting() {
  live request = Server.homes.my_request()

  task live { await Server.follow_changes() }

  <title>{translate("Almost in")}</title>
  <div class="card stack sign-in">
    <Icon name={icons.door_closed} class="large-icon"/>
    <h1>{translate("Almost in")}</h1>
    <p>
      {translate(
        "Only neighbors can see the building's repairs. Tell the treasurer which apartment is yours."
      )}
    </p>
    <form on.submit={await Server.homes.request(form)}>
      <Field label={translate("Your apartment")} name="apartment" required dir="auto"/>
      <button class="primary">{translate("Tell the treasurer")}</button>
    </form>
    if @request is some(some(words)) {
      <p class="alert success" role="status">{say(:asked(words))}</p>
    }
    <button class="ghost" on.click={Server.sign_out("/")}>{translate("Sign out")}</button>
  </div>
}
