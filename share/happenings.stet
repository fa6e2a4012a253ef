// What an animal's history records.

pub type Happening = added | edited | submitted | sent_back(Text) | released

pub fn Happening.sentence(self) -> Text {
  match self {
    :added => "Added"
    :edited => "Profile edited"
    :submitted => "Sent for review"
    :sent_back(advice) => "Sent back: {advice}"
    :released => "Profile released"
  }
}
