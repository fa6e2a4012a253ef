// The fields of an enquiry, and what staff are told if it's a repeat.
import locale
import time { Date }
import ./layout { Field }

pub view LetterFields() {
  <Field label="Name" name="name" required/>

  // The server judges the address, since a browser refuses one that isn't in ASCII.
  <Field label="Email address" name="email" inputmode="email" autocapitalize="none"/>
  <Field label="Phone number" name="phone" type="tel"/>
  <div><label>"Message" <textarea name="message"></textarea></label></div>
}

pub fn repeat_notice(first_day: Date) -> Text {
  "We already have this person's enquiry of {locale.date(first_day)}, and it keeps its place in line."
}
