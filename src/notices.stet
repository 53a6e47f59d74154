// Emails a customer when a coordinator has done something that they need to know or act on.
import error
import json { Json }
import smtp
import server/backend { Tx }
import server/jobs
import server/mail
import ../share/direction { isolated }
import ../share/phones { Phone }
import ./differences { Difference }
import ./mail_settings { Mailer }
import ./plan { Plan }
import ./state { database }

data Notice { to: Text, text: Text }

Notice is Json { is_saved = true }

data Notices {}

Notices is jobs.Queue {
  name = "notices"
  Value = Notice
}

// The mail is queued in the same transaction as the change, so it's sent only if that's saved.
pub fn add(edit tx: Tx, customer_id: Str, plan: Plan, done: [Difference]) {
  customer = tx.members.get(customer_id) else return
  news = done.filter_map(difference => news_of(plan, difference))
  if customer.disabled or news.is_empty() { return }
  Notices {}.add(edit tx, customer_id, Notice { to: customer.name, text: news.join("\n\n") })
}

fn news_of(plan: Plan, difference: Difference) -> Text? {
  them = name_some(plan, difference.phones)
  match difference.deed {
    :accepted(_) => readiness(plan, difference.phones)
    :rejected(reason) => "The paperwork for {them} was rejected: {isolated(reason)}"
    :canceled(day, note) => "The move of {them} on {day} is canceled. {isolated(note)}".trim()
    :moved(day) => "{them} moved on {day}."
    else => none
  }
}

// An acceptance is only news if it has left a batch ready.
fn readiness(plan: Plan, accepted: [Phone]) -> Text? {
  ready = plan.batches().filter(batch => {
    batch.holdups.is_empty()
      and batch.timing is :unscheduled
      and batch.phones.any(phone => accepted.has(phone))
  })

  if ready.is_empty() { return none }
  "You can now pick a date for {name_some(plan, ready.flat_map(batch => batch.phones))}."
}

const most_named = 10

fn name_some(plan: Plan, all: [Phone]) -> Text {
  names = all[..min(all.size, most_named)].map(phone => plan.full_name(phone)).join(", ")
  if all.size > most_named { "{names} and {all.size - most_named} more" } else { names }
}

// Sends the queued mail until the server stops. account_mail logs what's wrong with the settings.
pub fn send_queued() {
  (mailer, site_url) = (mail_settings.mailer(), mail_settings.site_url()) catch _ { return }
  Notices {}.run_calls(database, :one_peer, job => send(mailer, site_url, job))
}

fn send(mailer: Mailer, site_url: Href, job: jobs.Job<Notice>) {
  address = smtp.Address.parse_international(job.value.to)
    else fail jobs.give_up(error.other("bad address"))
  message = smtp.Mail {
    sender: smtp.Mailbox { name: "", address: mailer.sender },
    to: [smtp.Mailbox { name: "", address }],
    subject: "News about your numbers",
    text: "{job.value.text}\n\nSee where every batch stands now: {site_url}\n",
  }

  with mail.Transport = mailer.relay {
    jobs.require_sent(mail.try_send(job.idempotency_key, message))
  }
}
