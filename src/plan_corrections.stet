// Putting the right number in a mistyped one's place.
part of plan

// No coordinator has seen the right number, so it waits for a review, and its batch loses any date.
pub fn Plan.with_correction(self, wrong: Phone, right: Phone, now: Moment, today: Date) -> Plan {
  spec around = grouping.with_linked([wrong], @links)
  spec is_corrected = succeeds and right != wrong
  claim never panics
  claim succeeds
    == if right == wrong {
      @lines.has(wrong)
    } else {
      @is_open(wrong, today) and not @lines.has(right)
    }

  claim if succeeds and right == wrong { identical(result, self) }

  // The right number has the wrong one's name and paperwork, and the wrong one is off the list.
  claim if is_corrected {
    not result.lines.has(wrong)
      and @lines.get(wrong) is some(was)
      and result.lines.get(right).map(undated)
        == Line { label: was.label, paperwork: was.paperwork, sent_at: now, review: :waiting }
  }

  // It has each of its links too, with the same kind and direction.
  claim if is_corrected {
    result.links == @links.map(link => Link {
      from: if link.from == wrong { right } else { link.from },
      kind: link.kind,
      to: if link.to == wrong { right } else { link.to },
    })
  }

  // The rest of its batch loses only its date, and no other number changes.
  claim if is_corrected {
    every phone: Phone {
      phone == wrong
        or phone == right
        or if around.has(phone) {
          result.lines.get(phone).map(undated) == @lines.get(phone).map(undated)
            and result.timing_of(phone) == :unscheduled
        } else {
          result.lines.get(phone) == @lines.get(phone)
        }
    }
  }

  // No number or link is lost, and no number is accepted without a coordinator's having seen it.
  claim if succeeds {
    result.lines.size == @lines.size and result.links.size == @links.size
  }

  claim if succeeds {
    every phone: Phone { @is_accepted(phone) or not result.is_accepted(phone) }
  }

  line = @line(wrong)
  if right == wrong { return self }
  waiting = @with_paperwork([wrong], line.paperwork, now, today)
  if @lines.has(right) {
    fail calls.invalid("{phones.show(right)} is already on your list.", field: "number")
  }

  // It keeps its place in the list, since a batch goes by its first number.
  var lines = Map<Phone, Line>()
  for phone, kept in waiting.lines { lines[corrected(phone, wrong, right)] = kept }
  links = @links.map(link => Link {
    ..link,
    from: corrected(link.from, wrong, right),
    to: corrected(link.to, wrong, right),
  })

  Plan { lines, links }
}

fn corrected(phone: Phone, wrong: Phone, right: Phone) -> Phone {
  if phone == wrong { right } else { phone }
}
