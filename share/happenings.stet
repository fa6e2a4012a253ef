// What an animal's history records.
import ./status { Departure, HoldReason }

pub type Happening =
  | added
  | edited
  | submitted
  | sent_back(Text)
  | released
  | discarded
  | held(HoldReason)
  | hold_ended
  | departed(Departure)
  | returned
  | bonded(partner: Text)
  | bond_ended(partner: Text)
  | reserved
  | reservation_cancelled

pub fn Happening.sentence(self) -> Text {
  match self {
    :added => "Added"
    :edited => "Profile edited"
    :submitted => "Sent for review"
    :sent_back(advice) => "Sent back: {advice}"
    :released => "Profile released"
    :discarded => "Changes discarded"
    :held(reason) => "On hold: {reason.label.lower_ascii()}"
    :hold_ended => "Hold ended"
    :departed(:adopted) => "Adopted"
    :departed(:other) => "Left the shelter"
    :returned => "Back at the shelter"
    :bonded(partner) => "Bonded with {partner}"
    :bond_ended(partner) => "No longer bonded with {partner}"
    :reserved => "Reserved"
    :reservation_cancelled => "Reservation cancelled"
  }
}
