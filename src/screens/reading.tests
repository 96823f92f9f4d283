// Helpers for the tests in this folder, which use the page as people would.
import test_tabs { BrowserTab, css }

// Returns each row of the table that's inside `scope`, with bars between its cells that have text.
pub fn rows(tab: BrowserTab, scope: Str = "main") -> List<Text> {
  List.filled_by(tab.count(css("{scope} tbody tr")), index => {
    cells = tab.texts(css("{scope} tbody tr:nth-child({index + 1}) > *"))
    cells.filter(cell => not cell.is_blank()).join(" | ")
  })
}

pub fn says(tab: BrowserTab, words: Str) -> Bool { tab.has_text(css("body"), words) }
