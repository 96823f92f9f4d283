// A phone number that can be pressed to dial it.
import unicode

pub view PhoneLink(phone: Str, ...a) {<a href="tel:{dialed(phone)}" ...>{phone}</a>}

// A link that dials has to leave out the spaces and brackets that people write, and whatever comes
// after the number, such as an extension.
fn dialed(phone: Str) -> Text {
  var digits = "", has_begun = false
  for char in phone.chars {
    if has_begun and (unicode.is_letter(char) or char is ',' | ';' | '#') { break }
    if unicode.is_digit(char) { has_begun = true }
    if char is '0'..='9' | '+' { digits.push_char(char) }
  }

  digits
}
