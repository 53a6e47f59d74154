// The first screen, which depends on who is looking.
import ../../src/account
import ../../src/businesses
import ./layout { Field, Shell }

view HomeScreen() at "/" in Shell {
  live me = await Server.account.me()

  if @me.has_business {
    <BusinessName id={@me.id}/>
  } else if not @me.is_staff {
    <SetUpForm/>
  }
}

view BusinessName(id: Text) {
  live switchover = Server.businesses.get(id)

  <h1>{@switchover?.name else ""}</h1>
}

view SetUpForm() {
  <form class="card set-up" on.submit={await Server.businesses.set_up(form)}>
    <hgroup>
      <h1>"Let's move your numbers"</h1>
      <p>"First, which business is switching? You'll list its numbers next."</p>
    </hgroup>
    <Field label="Business name" name="name" required autocomplete="organization" autofocus/>
    <button class="primary">"Get started"</button>
  </form>
}
