// The fields of an enquiry.
import ./layout { Field }

pub view LetterFields() {
  <Field label="Name" name="name" required/>

  // The server judges the address, since a browser refuses one that isn't in ASCII.
  <Field label="Email address" name="email" inputmode="email" autocapitalize="none"/>
  <Field label="Phone number" name="phone" type="tel"/>
  <div><label>"Message" <textarea name="message"></textarea></label></div>
}
