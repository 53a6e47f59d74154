// The ways in which one number depends on another.
import ./phones { Phone }

pub table LinkKind | words: Str {
  forwards         | "forwards to"
  rings            | "rings with"
}

pub data Link { from: Phone, kind: LinkKind, to: Phone }

pub fn Link.touches(self, phone: Phone) -> Bool { @from == phone or @to == phone }

// Whether it's between these two, in either direction.
pub fn Link.joins(self, a: Phone, b: Phone) -> Bool {
  // What's proved about batches is worded with this, so it needs a claim of its own.
  claim result == (min(@from, @to) == min(a, b) and max(@from, @to) == max(a, b))

  (@from == a and @to == b) or (@from == b and @to == a)
}

// Ringing together has no direction, but forwarding has.
pub fn Link.means_same_as(self, other: Link) -> Bool {
  claim result
    == (other == self or (@kind is :rings and other == Link { from: @to, kind: :rings, to: @from }))

  self == other or (@kind is :rings and other.kind is :rings and @joins(other.from, other.to))
}
