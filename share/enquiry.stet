// What someone writes when they ask about an animal, and how far staff have got with it.
import json { Json }

pub type SenderName = Text
  where not it.is_blank() and it.char_count() <= 80, "Enter a name of up to 80 characters."

pub type Address = Text where it.char_count() <= 254, "Keep the address to 254 characters."
pub type Phone = Text where it.char_count() <= 30, "Keep the number to 30 characters."
pub type Message = Text where it.char_count() <= 1_000, "Keep the message to 1,000 characters."

// Only staff may read any of this.
pub data Letter { name: SenderName, email: Address = "", phone: Phone = "", message: Message = "" }

pub Letter is Json

// Why staff closed an enquiry.
pub table Reason | label: Str {
  withdrew       | "Withdrew"
  not_a_match    | "Not a match"
  no_longer_here | "No longer here"
  spam           | "Spam"
  repeat         | "Repeat"
}

// A reservation is of that animal and any partner. `adopted` is closed too, by its adoption.
pub type Stage = new | contacted | reserved(animal_id: Text) | closed(Reason) | adopted

pub fn Stage.is_open(self) -> Bool { self is :new | :contacted | :reserved(_) }

pub fn Stage.label(self) -> Text {
  match self {
    :new => "New"
    :contacted => "Contacted"
    :reserved(_) => "Reserved"
    :closed(reason) => "Closed: {reason.label}"
    :adopted => "Closed: Adopted"
  }
}
