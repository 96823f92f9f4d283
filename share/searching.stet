// What a search has to ignore, and text_search doesn't. That ignores case, accents and the style of
// most marks, but not every invisible character, nor the longest dash.
import unicode
import ./invisible

const horizontal_bar = "\u{2015}"

// What's typed in a table's search goes through this.
pub fn plain(text: Str) -> Text { invisible.strip(text).replace(horizontal_bar, "—") }

// A table searches its rows' texts as they are, so a row whose texts aren't plain also carries a
// plain copy of them, which is never shown. It's none for most rows, to keep a long list small.
pub type Alias = Text?

pub fn alias(texts: [Str]) -> Alias {
  if not texts.any(text => invisible.has_any(text) or text.contains(horizontal_bar)) { return none }
  plain(texts.join(" "))
}

// This is for a search that looks for all that's typed in one piece, so that spacing would matter.
// A table doesn't need it, since it looks for each word by itself.
pub fn plain_phrase(text: Str) -> Text { unicode.words(plain(text)).join(" ") }
