// The characters that Unicode calls default-ignorable, such as a zero-width space, a soft hyphen or
// a direction mark. They get pasted along with a name, and don't count wherever names are compared.
import unicode

pub fn strip(text: Str) -> Text {
  if not has_any(text) { return text }

  var visible = ""
  for char in text.chars {
    if not unicode.is_default_ignorable(char) { visible.push_char(char) }
  }

  visible
}

// A table's search doesn't ignore them all. So they're stripped from what's typed, and a row whose
// texts have any also carries this, for the search to find.
pub fn search_alias(texts: [Str]) -> Text? {
  if not texts.any(has_any) { return none }
  strip(texts.join(" "))
}

fn has_any(text: Str) -> Bool {
  for char in text.chars {
    if unicode.is_default_ignorable(char) { return true }
  }

  false
}
