// How a profile gets from a volunteer to visitors.

pub type Advice = Text
  where not it.is_blank() and it.char_count() <= 500, "Say what to change, in up to 500 characters."

// Where the team's version of a profile stands. An earlier version may have been released.
pub type Review = draft | submitted | sent_back(Advice) | released

pub table Review.label(self) -> Str {
  :draft        => "Draft"
  :submitted    => "Ready for review"
  :sent_back(_) => "Sent back"
  :released     => "Released"
}
