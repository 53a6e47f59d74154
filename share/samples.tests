// The values that the server's tests and the page's share.
import time { Date }
import ./links { Link }
import ./numbers { Paperwork }
import ./phones { Phone }

// Tests name a number by its last digits, so 1 is (415) 555-0101.
pub fn phone(n: Int) -> Phone { 14155550100 + n }

pub fn forward(from: Int, to: Int) -> Link {
  Link { from: phone(from), kind: :forwards, to: phone(to) }
}

pub fn march(day: Int) -> Date { Date.of(2027, 3, day) else panic("March has no such day") }

pub const papers = Paperwork { provider: "Bayline", holder: "Harbor Dental LLC", account: "88-204" }
