// The characters that Unicode calls default-ignorable, such as a zero-width space, a soft hyphen or
// a direction mark. They get pasted along with a name, and don't count wherever names are compared.
import unicode

pub fn strip(text: Str) -> Text {
  if not has_any(text) { return text }

  var visible = ""
  for char in text.chars {
    if not unicode.is_default_ignorable(char) { visible.push_char(char) }
  }

  visible
}

pub fn has_any(text: Str) -> Bool {
  for char in text.chars {
    if unicode.is_default_ignorable(char) { return true }
  }

  false
}
