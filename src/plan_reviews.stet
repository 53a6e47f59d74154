// Accepting, rejecting and resending paperwork.
part of plan

pub fn Plan.with_review(self, chosen: [Phone], review: Review) -> Plan {
  spec around = grouping.with_linked(chosen, @links)
  claim never panics
  claim succeeds == every phone in chosen { @is_unmoved(phone) }
  claim if succeeds { result.links == @links }

  // The chosen numbers get the review. Apart from that, only dates can change.
  claim if succeeds {
    every phone: Phone {
      result.lines.get(phone).map(undated) == @lines.get(phone).map(line => if chosen.has(phone) {
        Line { ..undated(line), review }
      } else {
        undated(line)
      })
    }
  }

  claim if succeeds and review is not :accepted(_) {
    result.keeps_all_but(around, self)
      and every phone in around { result.timing_of(phone) == :unscheduled }
  }

  // Accepting a number never costs anyone a date.
  claim if succeeds and review is :accepted(_) {
    result.keeps_all_but(chosen, self)
      and every phone in chosen { result.timing_of(phone) == @timing_of(phone) }
  }

  @check_unmoved(chosen)

  // What's linked to a number that hasn't moved hasn't moved either, so its date can be canceled.
  spec unmoved = @lines.keys().filter(phone => @is_unmoved(phone))
  prove grouping.is_self_contained(unmoved, @links) and chosen.all(phone => unmoved.has(phone))
  prove every phone in around { unmoved.has(phone) }

  before = if review is :accepted(_) { copy self } else { @without_date(chosen) }
  Plan { lines: edited(before.lines, chosen, line => Line { ..line, review }), links: @links }
}

// The numbers wait to be reviewed again, so their batches lose any date.
pub fn Plan.with_paperwork(
  self,
  chosen: [Phone],
  paperwork: Paperwork,
  now: Moment,
  today: Date,
) -> Plan {
  spec around = grouping.with_linked(chosen, @links)
  claim never panics
  claim succeeds == every phone in chosen { @is_changeable(phone, today) }
  claim if succeeds { result.links == @links }

  // The chosen numbers get the paperwork, and wait. Apart from that, only dates can change.
  claim if succeeds {
    every phone: Phone {
      result.lines.get(phone).map(undated) == @lines.get(phone).map(line => if chosen.has(phone) {
        Line { label: line.label, paperwork, sent_at: now, review: :waiting }
      } else {
        undated(line)
      })
    }
  }

  claim if succeeds {
    result.keeps_all_but(around, self)
      and every phone in around { result.timing_of(phone) == :unscheduled }
  }

  @check_changeable(chosen, today)
  waiting = @with_review(chosen, :waiting)
  Plan {
    lines: edited(waiting.lines, chosen, line => Line { ..line, paperwork, sent_at: now }),
    links: @links,
  }
}
