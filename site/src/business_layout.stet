// Goes around the screens of one business.
import icons { Icon }
import router
import ../../src/businesses
import ./layout { NavLink, Shell }

// A customer has these links in the top bar. A coordinator gets them here, with whose they are.
pub view BusinessLayout(id: Text, children: view()) at "/businesses/{id}" in Shell {
  live business = await Server.businesses.get(id)

  if not @business.is_mine {
    <div class="business-bar">
      <strong><Icon name={icons.building}/>{@business.name}</strong>
      <nav aria-label="This customer"><BusinessLinks id={id}/></nav>
    </div>
  }
  children()
}

pub view BusinessLinks(id: Str) {
  live section = if router.segments().get(1) == id {
    router.segments().get(2) else "batches"
  } else {
    ""
  }

  <NavLink href="/businesses/{id}/numbers" is_current={@section == "numbers"}>
    <Icon name={icons.phone}/>"Numbers"
  </NavLink>
}
