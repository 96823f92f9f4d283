// When two names are the same donor's.
import unicode
import ../share/invisible

// Ignores case, invisible characters and the white space at either end, and takes any run of white
// space inside as one space.
pub fn name_key(name: Str) -> Text {
  unicode.name_key(unicode.words(invisible.strip(name)).join(" "))
}

// Returns whether two names are the same, even in the white space inside them.
pub fn are_spaced_alike(one: Str, other: Str) -> Bool {
  unicode.name_key(invisible.strip(one)) == unicode.name_key(invisible.strip(other))
}
