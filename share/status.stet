// Where an animal stands, as staff have recorded it.
import time { Date }

pub table HoldReason | label: Str {
  adoption           | "Adoption pending"
  medical            | "Medical care"
  behavior           | "Behavior"
  returned           | "Just returned"
  other              | "Another reason"
}

// `check_on` is only a reminder. A hold lasts until staff end it.
pub data Hold { reason: HoldReason, since: Moment, check_on: Date? = none }

pub type NoteText = Text where it.char_count() <= 1_000, "Keep the note to 1,000 characters."

// `other` covers a transfer, a return to an owner, a death, and a record that was a mistake.
pub type Departure = adopted | other

pub type Status = in_care | on_hold(Hold) | gone(Departure)

// The one word that the team's screens use for an animal. Only the available are shown to visitors.
pub table Standing | label: Str       | tone: Literal {
  available        | "Available"      | "success"
  unreleased       | "Not released"   | "hue-1"
  waiting          | "Partner hidden" | "hue-2"
  on_hold          | "On hold"        | "warning"
  adopted          | "Adopted"        | "primary"
  left             | "Left"           | "muted"
}
