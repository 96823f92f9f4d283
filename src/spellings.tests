// Names, and ways to write them, for tests to draw from.
import unicode

// These are easy to sort wrongly, or to find by mistake.
pub fn assorted_names() -> List<Text> {
  [
    "Zoë|ada|Émile|Flat 10|Flat 9|José|Jose|de Witt|Dean|O'Neil|O’Day|Oak|Øst|Łuk|Mo|(Anon)",
    "Åsa|B\u{2060}ob|Bill|Boz|Юлия|3 Friends|Jo Ann|Joan",
  ].flat_map(line => line.split('|').list().map(name => copy name))
}

// These are Ruth Miller's name with a zero-width space, a soft hyphen and a direction mark.
pub const pasted: List<Text> = ["Ruth\u{200b} Miller", "Ruth Mil\u{ad}ler", "\u{200e}Ruth Miller"]

// The apostrophes, the quotes and the dashes.
pub const marks: List<Text> = ["'‘’ʼ", "\"“”", "-\u{2010}\u{2011}\u{2012}\u{2013}\u{2014}\u{2015}"]

// A model knows who each spelling means, so it never compares names.
pub table Person | spelled: Str {
  jo_ann         | "Jo Ann O'Lee"
  joann          | "Joann O'Lee"
  accented       | `José "Pepe" Díaz-Ruiz`
  plain          | `Jose "Pepe" Díaz-Ruiz`
}

pub table Gap | text: Str {
  space       | " "
  spaces      | "   "
  tab         | "\t"
  line_break  | "\r\n"
  no_break    | "\u{a0}"
  mixed       | " \u{202f}\n\u{3000}"
}

pub table Hidden | text: Str {
  zero_width     | "\u{200b}"
  soft_hyphen    | "\u{ad}"
  direction      | "\u{200e}"
  byte_order     | "\u{feff}"
}

pub data Spelling { is_upper: Bool, inside: Gap, around: Gap?, hidden: Hidden?, style: u8 }

pub fn spell(person: Person, how: Spelling) -> Text {
  around = how.around?.text else ""
  var letters = person.spelled.replace("o", "o{how.hidden?.text else ""}")
  for styles in marks.map(it => unicode.char_indices(it).list().map(((_, char)) => "{char}")) {
    letters = letters.replace(styles[0], styles[Int(how.style) % styles.size])
  }

  name = "{around}{letters.replace(" ", how.inside.text)}{around}"
  if how.is_upper { unicode.upper(name) } else { name }
}
