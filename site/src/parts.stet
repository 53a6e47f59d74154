// Small views that several screens use.
import locale
import time { Date }
import widgets/dialog
import ../../share/direction { isolated }
import ../../share/numbers { Paperwork }
import ../../share/phones
import ../../share/switchover { Number }

pub table Standing | words: Str  | tone: Literal {
  rejected         | "Rejected"  | "danger"
  waiting          | "In review" | "warning"
  accepted         | "Accepted"  | "success"
  scheduled        | "Scheduled" | "primary"
  moved            | "Moved"     | "done"
}

pub fn standing_of(number: Number) -> Standing {
  match (number.timing, number.review) {
    (:moved(_), _) => :moved
    (:scheduled(_), _) => :scheduled
    (_, :accepted(_)) => :accepted
    (_, :rejected(_)) => :rejected
    (_, :waiting) => :waiting
  }
}

pub view StandingBadge(standing: Standing) {
  <span class="badge {standing.tone}">{standing.words}</span>
}

// A number's name, and then its digits.
pub view NumberName(number: Number) {
  <span class="number-name">
    <strong>{number.name()}</strong>
    if not number.label.is_blank() {
      " " <span class="digits">{phones.show(number.phone)}</span>
    }
  </span>
}

pub view PaperworkFacts(paperwork: Paperwork) {
  <dl class="facts">
    <div><dt>"Name on the bill"</dt><dd>{isolated(paperwork.holder)}</dd></div>
    <div><dt>"Current provider"</dt><dd>{isolated(paperwork.provider)}</dd></div>
    <div><dt>"Account number"</dt><dd>{isolated(paperwork.account)}</dd></div>
    if not paperwork.note.is_blank() {
      <div class="note"><dt>"Note"</dt><dd>{isolated(paperwork.note)}</dd></div>
    }
  </dl>
}

// Names one number, and counts several.
pub fn describe(numbers: [Number]) -> Text {
  if numbers is [only] { only.full_name() } else { numbers.size.with_noun("number", "numbers") }
}

pub fn day_words(day: Date) -> Text { "{locale.date(day, :short_weekday)}, {locale.date(day)}" }

pub view FormDialog(title: Str, on.close, children: view()) {
  <dialog.Dialog class="form-dialog" aria-label={title} on.close={on.close()}>
    <h2>{title}</h2>
    children()
  </dialog.Dialog>
}

pub view FormButtons(accept: Str, is_destructive: Bool = false, is_ready: Bool = true, on.cancel) {
  <footer>
    <button type="button" on.click={on.cancel()}>"Cancel"</button>
    <button class={if is_destructive { "danger" } else { "primary" }} disabled={not is_ready}>
      {accept}
    </button>
  </footer>
}
