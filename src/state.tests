// These tests break each rule in `State.rules` on purpose. The mutations never do, so nothing else
// would notice if a rule were weakened or removed.

// Returns whether the rules let `user_id` make this edit, in a State where Ann has a business. Cora
// is a coordinator, and everyone else is a customer.
fn is_allowed(user_id: Str, make_edit: fn(edit State)) -> Bool {
  var before = State {}
  before.businesses.insert("ann", business_of("ann"))
  role = if user_id == "cora" { Role.coordinator } else { Role.customer }
  var after = copy before, tx = saved_state.fake_tx(user_id, Moment.epoch(), role.rank())
  make_edit(edit after)
  saved_state.run_rules(before, after, edit tx)
  tx.broken_rule is none
}

fn business_of(owner: Str) -> Private<Business> { Private(owner, Business { name: "Dental" }) }

test "only staff can set someone else's name" {
  expect is_allowed(each("ann", "cora"), current => current.names.put("ann", "Ann"))
  expect not is_allowed("bo", current => current.names.put("ann", "Ann"))
}

test "a business is set up by its customer, and stays theirs" {
  expect is_allowed("bo", current => current.businesses.put("bo", business_of("bo")))
  expect not is_allowed("cora", current => current.businesses.put("bo", business_of("bo")))
  expect not is_allowed("ann", current => current.businesses.put("ann", business_of("bo")))
  expect not is_allowed("ann", current => current.businesses.remove("ann"))
}
