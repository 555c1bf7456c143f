// Helpers for reading a screen back.
import test_tabs { BrowserTab, css }

// The cells of each row of a table that has this many columns, joined by " | ". A cell that holds
// only a checkbox is left out.
pub fn rows(tab: BrowserTab, table: Str, columns: Size) -> List<Text> {
  cells = tab.texts(css("{table} tbody :is(td, th):not(:has(input))"))
  cells.chunks(columns).map(row => row.join(" | "))
}
