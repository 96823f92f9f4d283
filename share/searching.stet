// What a search has to ignore, and text_search doesn't. That ignores case, accents and the style of
// most marks, but not every invisible character, nor the longest dash.
import ./invisible

const horizontal_bar = "\u{2015}"

// What's typed goes through this.
pub fn plain(text: Str) -> Text { invisible.strip(text).replace(horizontal_bar, "—") }

// A row whose texts aren't plain also carries this, for a table's search to find.
pub fn alias(texts: [Str]) -> Text? {
  if not texts.any(text => invisible.has_any(text) or text.contains(horizontal_bar)) { return none }
  plain(texts.join(" "))
}
