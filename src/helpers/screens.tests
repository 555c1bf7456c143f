// Filling in a screen, and reading it back.
import test_tabs { BrowserTab, css }

// The cells of each row of a table that has this many columns, joined by " | ". A cell that holds
// only a checkbox is left out.
pub fn rows(tab: BrowserTab, table: Str, columns: Size) -> List<Text> {
  cells = tab.texts(css("{table} tbody :is(td, th):not(:has(input))"))
  cells.chunks(columns).map(row => row.join(" | "))
}

pub fn sign_in_by_form(tab: BrowserTab, name: Str, password: Str) {
  tab.type("Email", "{name}@example.com")
  tab.type("Password", password)
  tab.click("Sign in")
}

pub fn begin_fault(tab: BrowserTab, compartment: Str, start: Str) {
  tab.click("Record a fault")
  tab.type("Compartment", compartment)
  tab.type("Kind", "Dosing")
  tab.type("What was wrong", "Pump dry")
  tab.type("From", "2027-03-01T{start}")
}
