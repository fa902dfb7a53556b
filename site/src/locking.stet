// What a form does when it can't tell whether it was saved. share/forms.stet has the whole story.
import calls { CallError }
import messages { translate }

// A try that may have been saved locks the form, whose fields then have to be disabled. From then
// on it sends that same call, which the server answers as a success without saving it again.
pub helper locking() {
  pub var is_locked = false

  // Give this each error of the form's call.
  pub fn note(error: CallError) {
    if error.kind is :uncertain { @is_locked = true }
  }
}

// What a form says while it's locked.
pub view PressAgain() {
  <p class="alert">
    {translate("Press again to find out if this was saved. It won't be recorded twice.")}
  </p>
}
