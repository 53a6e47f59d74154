// Goes around the screens of one business.
import icons { Icon }
import router
import ../../share/direction { isolated }
import ../../share/phones
import ../../src/businesses
import ../../src/reviews
import ./layout { NavLink, Shell }

// A customer has these links in the top bar. A coordinator gets them here, with whose they are.
pub view BusinessLayout(id: Text, children: view()) at "/businesses/{id}" in Shell {
  live business = await Server.businesses.get(id)

  if not @business.is_mine {
    <div class="business-bar">
      <strong><Icon name={icons.building}/>{isolated(@business.name)}</strong>
      <nav aria-label="This customer"><BusinessLinks id={id}/></nav>
    </div>
    <RivalWarnings id={id}/>
  }
  children()
}

view RivalWarnings(id: Text) {
  live contests = Server.reviews.rivals(id)

  if @contests.failure is not none {
    <p class="alert danger">"Couldn't check whether other customers list these numbers."</p>
  }
  if @contests is some(found) and not found.is_empty() {
    <ul class="alert warning rivals">
      for contest in found {
        <li>
          "{phones.show(contest.phone)} is also listed by "
          for i, rival in contest.rivals {
            if i > 0 { ", " }
            <a href="/businesses/{rival.business_id}/batches/{contest.phone}">
              {isolated(rival.business)}
            </a>
          }
          if contest.unnamed > 0 { " and {contest.unnamed.with_commas()} more" }
          "."
        </li>
      }
    </ul>
  }
}

pub view BusinessLinks(id: Str) {
  live section = if router.segments().get(1) == id {
    router.segments().get(2) else "batches"
  } else {
    ""
  }

  <NavLink href="/businesses/{id}" is_current={@section == "batches"}>
    <Icon name={icons.network}/>"Batches"
  </NavLink>
  <NavLink href="/businesses/{id}/numbers" is_current={@section == "numbers"}>
    <Icon name={icons.phone}/>"Numbers"
  </NavLink>
  <NavLink href="/businesses/{id}/history" is_current={@section == "history"}>
    <Icon name={icons.history}/>"History"
  </NavLink>
}
