// A user's own account.
import editing { Draft }
import widgets/toasts
import ../../share/required_text { Name }
import ../../src/account
import ../../src/businesses
import ./layout { Field, Shell }

view AccountScreen() at "/account" in Shell {
  live me = await Server.account.me()
  var is_changed = false

  <title>"Your account"</title>
  <h1>"Your account"</h1>
  if @me.has_business { <OwnBusiness id={@me.id}/> }
  <form
    class="card form-card"
    on.submit={
      @is_changed = false
      await Server.account.change_password(form)
      form.reset()
      @is_changed = true
    }
  >
    <Field
      label="Current password"
      name="old_password"
      type="password"
      required
      autocomplete="current-password"
    />
    <Field
      label="New password"
      name="new_password"
      type="password"
      required
      autocomplete="new-password"
    />
    <button class="primary">"Change password"</button>
    <p role="status">
      if @is_changed { "Your password has been changed." }
    </p>
  </form>
}

view OwnBusiness(id: Text) {
  live business = Server.businesses.get(id)

  if @business is some(business) { <BusinessNameForm name={business.name}/> }
}

view BusinessNameForm(name: Name) {
  var draft = Draft.of(name)

  <form
    class="card form-card"
    edits={edit @draft}
    key={1}
    on.submit={
      await Server.businesses.rename(form)
      toasts.show("Your business has been renamed.", kind: :success)
    }
  >
    <Field label="Business name" value={edit @draft} required/>
    <button>"Rename"</button>
  </form>
}
