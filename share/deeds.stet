// What can happen to a number, as a business's history tells it.
import time { Date }
import ./links { LinkKind }
import ./numbers { Note }
import ./required_text { Reason }

// A link's event has its two numbers in order, and a correction's has the wrong one and then the
// right one. A cancellation has a note if a coordinator gave one.
pub type Deed =
  | listed
  | removed
  | linked(LinkKind)
  | unlinked(LinkKind)
  | resent
  | accepted(Note)
  | rejected(Reason)
  | scheduled(Date)
  | canceled(day: Date, note: Note)
  | moved(Date)
  | corrected
