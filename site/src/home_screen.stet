// The first screen. It asks a new customer for their business, and sends anyone else to their work.
import router
import ../../src/account
import ../../src/businesses
import ./layout { Field, Shell }

view HomeScreen() at "/" in Shell {
  live me = await Server.account.me()

  task go_to_work {
    restart on @me

    if @me.is_staff {
      router.replace("/paperwork")
    } else if @me.has_business {
      router.replace("/businesses/{@me.id}")
    }
  }

  if not @me.is_staff and not @me.has_business { <SetUpForm/> }
}

view SetUpForm() {
  <form class="card set-up" on.submit={await Server.businesses.set_up(form)}>
    <hgroup>
      <h1>"Let's move your numbers"</h1>
      <p>"First, which business is switching? You'll list its numbers next."</p>
    </hgroup>
    <Field label="Business name" name="name" required autocomplete="organization" autofocus/>
    <button class="primary">"Get started"</button>
  </form>
}
