// Finds the numbers that are linked, directly or through others.
import ../share/links { Link }
import ../share/phones { Phone }

// No link leads out of the group, so it can move without breaking one.
pub spec fn is_self_contained(group: [Phone], links: [Link]) -> Bool {
  every link in links { group.has(link.from) == group.has(link.to) }
}

// Each number is linked to an earlier one, so none is in the group needlessly.
pub spec fn is_connected(group: [Phone], links: [Link]) -> Bool {
  every i in 1..group.size {
    any j in 0..i {
      any link in links { link.joins(group[j], group[i]) }
    }
  }
}

pub spec fn has_no_repeats(group: [Phone]) -> Bool { group.all_distinct(phone => phone) }

// Returns `start` and every number that's linked to it, nearest first.
pub fn group_of(start: Phone, links: [Link]) -> List<Phone> {
  claim terminates
  claim result.size > 0 and result[0] == start
  claim is_self_contained(result, links) and is_connected(result, links) and has_no_repeats(result)

  var group: List<Phone> = [start], unfollowed: List<Link> = links, next = 0
  while next < group.size {
    decreases unfollowed.size + group.size - next

    // A link is dropped once both its ends are in the group, so any that are left lie outside it.
    invariant every link in links { unfollowed.has(link) or is_inside(link, group) }
    invariant every link in unfollowed {
      links.has(link) and every i in 0..next { not link.touches(group[i]) }
    }

    phone = copy group[next]
    touching = unfollowed.filter(link => link.touches(phone))
    others = unfollowed.filter(link => not link.touches(phone))
    prove touching.size + others.size == unfollowed.size
    add_neighbors(edit group, next, touching, links)
    unfollowed = others
    next += 1
  }

  group
}

spec fn is_inside(link: Link, group: [Phone]) -> Bool {
  group.has(link.from) and group.has(link.to)
}

// Adds the far end of each of the links that touch the number at `position`.
fn add_neighbors(edit group: List<Phone>, position: Size, touching: [Link], links: [Link]) {
  proved require position < group.size and is_connected(group, links)
  proved require every link in touching { links.has(link) and link.touches(group[position]) }
  claim old group.size <= group.size <= old group.size + touching.size
  claim group[..old group.size] == old group and is_connected(group, links)
  claim every link in touching { is_inside(link, group) }
  claim if has_no_repeats(old group) { has_no_repeats(group) }

  for link in touching {
    neighbor = if link.from == group[position] { link.to } else { link.from }
    if not group.has(neighbor) { group.push(neighbor) }
  }
}

// Splits the numbers into their groups. Each group starts with whichever of its numbers is first.
pub fn groups(phones: [Phone], links: [Link]) -> List<List<Phone>> {
  claim every group in result {
    group.size > 0
      and phones.has(group[0])
      and is_self_contained(group, links)
      and is_connected(group, links)
      and has_no_repeats(group)
  }

  claim every phone in phones {
    any group in result { group.has(phone) }
  }

  claim are_apart(result)

  var found = List<List<Phone>>()
  for phone in phones {
    if found.any(group => group.has(phone)) { continue }
    new_group = group_of(phone, links)
    prove every group in found {
      every member in new_group { not group.has(member) }
    } by {
      stays_on_one_side(new_group, group, links)
    }

    found.push(new_group)
  }

  found
}

// Returns these numbers, and all that are linked to any of them.
pub fn with_linked(phones: [Phone], links: [Link]) -> List<Phone> {
  claim is_self_contained(result, links) and every phone in phones { result.has(phone) }

  // No smaller group would do.
  claim every other: List<Phone> {
    if is_self_contained(other, links) and phones.all(phone => other.has(phone)) {
      every phone in result { other.has(phone) }
    }
  }

  found = groups(phones, links)
  prove every other: List<Phone> {
    every group in found {
      if is_self_contained(other, links) {
        every phone in group { other.has(phone) == other.has(group[0]) }
      }
    }
  } by {
    if is_self_contained(other, links) { stays_on_one_side(group, other, links) }
  }

  found.flat_map(group => group)
}

// No number is in two groups.
pub spec fn are_apart(all: [List<Phone>]) -> Bool {
  every i in 0..all.size {
    every j in 0..i {
      every phone in all[i] { not all[j].has(phone) }
    }
  }
}

// A connected group is wholly inside a self-contained one, or wholly outside it.
pub proof fn stays_on_one_side(connected: [Phone], other: [Phone], links: [Link]) {
  require is_connected(connected, links) and is_self_contained(other, links)
  claim every phone in connected { other.has(phone) == other.has(connected[0]) }

  prove every i in 0..connected.size { other.has(connected[i]) == other.has(connected[0]) }
}
