// Putting the right number in a mistyped one's place.
part of plan

// No coordinator has seen the right number, so it waits for a review, and its batch loses any date.
pub fn Plan.with_correction(self, wrong: Phone, right: Phone, now: Moment, today: Date) -> Plan {
  spec around = grouping.with_linked([wrong], @links)
  spec is_corrected = succeeds and right != wrong
  claim never panics
  claim succeeds
    == if right == wrong {
      @lines.has(wrong)
    } else {
      @is_changeable(wrong, today) and not @lines.has(right)
    }

  claim if succeeds and right == wrong { identical(result, self) }

  // The right number has the wrong one's name and paperwork, and the wrong one is off the list.
  claim if is_corrected {
    not result.lines.has(wrong)
      and @lines.get(wrong) is some(was)
      and result.lines.get(right).map(undated)
        == Line { label: was.label, paperwork: was.paperwork, sent_at: now, review: :waiting }
  }

  // It has each of its links too, with the same kind and direction.
  claim if is_corrected {
    result.links == @links.map(link => Link {
      from: if link.from == wrong { right } else { link.from },
      kind: link.kind,
      to: if link.to == wrong { right } else { link.to },
    })
  }

  // The rest of its batch loses only its date, and no other number changes.
  claim if is_corrected {
    every phone: Phone {
      phone == wrong
        or phone == right
        or if around.has(phone) {
          result.lines.get(phone).map(undated) == @lines.get(phone).map(undated)
            and result.timing_of(phone) == :unscheduled
        } else {
          result.lines.get(phone) == @lines.get(phone)
        }
    }
  }

  // No number or link is lost, and no number is accepted without a coordinator's having seen it.
  claim if succeeds {
    result.lines.size == @lines.size and result.links.size == @links.size
  }

  claim if succeeds {
    every phone: Phone { @is_accepted(phone) or not result.is_accepted(phone) }
  }

  line = @line(wrong)
  if right == wrong { return self }
  waiting = @with_paperwork([wrong], line.paperwork, now, today)
  if @lines.has(right) {
    fail calls.invalid("{phones.show(right)} is already on your list.", field: "number")
  }

  lines = rekeyed(waiting.lines, wrong, right)
  links = @links.map(link => Link {
    ..link,
    from: corrected(link.from, wrong, right),
    to: corrected(link.to, wrong, right),
  })

  prove only_accepted_numbers_have_a_day(lines)
  prove linked_numbers_share_a_day(lines, links)
  Plan { lines, links }
}

// The line keeps its place in the list, since a batch goes by its first number.
fn rekeyed(lines: Map<Phone, Line>, wrong: Phone, right: Phone) -> Map<Phone, Line> {
  proved require lines.has(wrong) and not lines.has(right)
  claim result.size == lines.size
  claim not result.has(wrong) and result.get(right) == lines.get(wrong)
  claim every phone: Phone {
    phone == wrong or phone == right or result.get(phone) == lines.get(phone)
  }

  var changed = Map<Phone, Line>()
  for phone, line in lines {
    invariant changed.size + _rest.size() == lines.size and not changed.has(wrong)
    invariant changed.get(right) == if _rest.has(wrong) { none } else { lines.get(wrong) }
    invariant every other: Phone {
      other == wrong
        or other == right
        or changed.get(other) == if _rest.has(other) { none } else { lines.get(other) }
    }

    changed[corrected(phone, wrong, right)] = line
  }

  changed
}

fn corrected(phone: Phone, wrong: Phone, right: Phone) -> Phone {
  if phone == wrong { right } else { phone }
}
