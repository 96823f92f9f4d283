// When two names are the same donor's.
import unicode
import ./invisible

// Ignores case, invisible characters, the style of an apostrophe, a quote or a dash, and the white
// space at either end, and takes any run of white space inside as one space.
pub fn name_key(name: Str) -> Text {
  with_plain_marks(unicode.name_key(unicode.words(invisible.strip(name)).join(" ")))
}

// Returns whether two names are the same, even in the white space inside them.
pub fn are_spaced_alike(one: Str, other: Str) -> Bool {
  with_plain_marks(unicode.name_key(invisible.strip(one)))
    == with_plain_marks(unicode.name_key(invisible.strip(other)))
}

// This comes last, since ignoring case turns ŉ into ʼn.
fn with_plain_marks(key: Str) -> Text {
  var plain = ""
  for char in key.chars { plain.push_char(plain_mark(char)) }
  plain
}

fn plain_mark(char: Char) -> Char {
  match char {
    '‘' | '’' | 'ʼ' => '\''
    '“' | '”' => '"'
    '\u{2010}'..='\u{2015}' => '-'
    else => char
  }
}
