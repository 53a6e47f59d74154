// Everything that has happened to a business's numbers, newest first.
import icons { Icon }
import locale
import widgets/relative_time { RelativeTime }
import ../../share/deeds { Deed }
import ../../share/direction { isolated }
import ../../src/history { Entry }
import ./business_layout { BusinessLayout }
import ./parts { day_words }

view HistoryScreen(id: Text, before: Text? = none) at "/businesses/{id}/history" in BusinessLayout {
  live page = await Server.history.list(id, before)

  <title>"History"</title>
  <h1>"History"</h1>
  if @page.entries.is_empty() { <p class="empty">"Nothing has happened yet."</p> }
  <ol class="history">
    for entry in @page.entries { <EntryRow entry={entry}/> }
  </ol>
  <nav class="row" aria-label="Pages">
    if before is not none { <a href="/businesses/{id}/history">"Newest"</a> }
    if @page.next is some(next) {
      <a href="/businesses/{id}/history?before={next}" class="end">"Older"</a>
    }
  </nav>
}

const most_named = 3

view EntryRow(entry: Entry) {
  <li>
    <DeedIcon deed={entry.deed}/>
    <div>
      <p><strong>{isolated(entry.who)}</strong> " {sentence(entry.deed, entry.numbers)}"</p>
      if not note_of(entry.deed).is_blank() { <q>{isolated(note_of(entry.deed))}</q> }
      if entry.numbers.size > most_named {
        <details><summary>"Which numbers"</summary>{entry.numbers.join(", ")}</details>
      }
    </div>
    <RelativeTime at={entry.at} is_past={true}/>
  </li>
}

fn sentence(deed: Deed, numbers: [Text]) -> Text {
  them = if numbers.size > most_named { "{numbers.size} numbers" } else { locale.list(numbers) }
  match deed {
    :listed => "listed {them}"
    :removed => "removed {them}"
    :corrected => "corrected {numbers.join(" to ")}"
    :linked(kind) => "noted that {numbers.join(" {kind.words} ")}"
    :unlinked(kind) => "removed the note that {numbers.join(" {kind.words} ")}"
    :resent => "resent the paperwork for {them}"
    :accepted(_) => "accepted the paperwork for {them}"
    :rejected(_) => "rejected the paperwork for {them}"
    :scheduled(day) => "scheduled {them} for {day_words(day)}"
    :canceled(day, _) => "canceled the move of {them} on {day_words(day)}"
    :moved(day) => "recorded that {them} moved on {day_words(day)}"
  }
}

fn note_of(deed: Deed) -> Text {
  match deed {
    :accepted(note) | :canceled(_, note) => note
    :rejected(reason) => reason
    else => ""
  }
}

view DeedIcon(deed: Deed) {
  match deed {
    :listed => <span><Icon name={icons.plus}/></span>
    :removed => <span><Icon name={icons.minus}/></span>
    :corrected => <span><Icon name={icons.pencil}/></span>
    :linked(_) => <span><Icon name={icons.link}/></span>
    :unlinked(_) => <span><Icon name={icons.unlink}/></span>
    :resent => <span class="waiting"><Icon name={icons.hourglass}/></span>
    :accepted(_) => <span class="accepted"><Icon name={icons.check}/></span>
    :rejected(_) => <span class="rejected"><Icon name={icons.x}/></span>
    :scheduled(_) => <span class="scheduled"><Icon name={icons.calendar_check}/></span>
    :canceled(_, _) => <span class="rejected"><Icon name={icons.calendar_x}/></span>
    :moved(_) => <span class="accepted"><Icon name={icons.phone_forwarded}/></span>
  }
}
