// What's said about a batch, on its card and on its own screen.
import icons { Icon }
import ../../share/switchover { Batch, Number }
import ./forms { Form }
import ./parts { NumberName, standing_of }

pub table Stage | words: Str         | tone: Literal {
  held_up       | "Held up"          | "warning"
  ready         | "Ready for a date" | "success"
  scheduled     | "Scheduled"        | "primary"
  moved         | "Moved"            | "done"
}

pub fn stage_of(batch: Batch) -> Stage {
  match batch.timing {
    :moved(_) => :moved
    :scheduled(_) => :scheduled
    :unscheduled => if batch.holdups.is_empty() { :ready } else { :held_up }
  }
}

// Those that the customer has to act on come first.
pub fn rejected_first(numbers: [Number]) -> List<Number> {
  numbers.sorted_by(number => number.review is not :rejected(_))
}

pub view Holdup(number: Number, is_mine: Bool, on.open: Form) {
  <li class="holdup {standing_of(number).name}">
    if number.review is :rejected(reason) {
      <Icon name={icons.circle_x}/>
      <div><NumberName number={number}/><p>"Rejected: {reason}"</p></div>
      if is_mine {
        <button
          class="small"
          aria-label="Fix {number.name()}"
          on.click={on.open(:paperwork(number))}
        >
          "Fix"
        </button>
      }
    } else {
      <Icon name={icons.hourglass}/>
      <div><NumberName number={number}/><p>"Waiting for the coordinator's review"</p></div>
    }
  </li>
}
