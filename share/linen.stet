// What an operator says about a load.
import unicode

pub type Kilos = Decimal(1)

// A compartment holds 100 kg, so anything more is a slip of the finger.
pub type Weight = Kilos where 0.0 < it <= 100.0, "Enter a weight from 0.1 to 100 kg."

pub type Customer = Text
  where not it.is_blank() and it.char_count() <= 60, "Enter a customer, in up to 60 characters."

// A name with one space between its words and none at its ends, and with straight apostrophes.
pub fn tidy_name(name: Str) -> Text {
  unicode.words(name).join(" ").replace("’", "'").replace("‘", "'")
}

// Two names are one customer just if they have the same key.
pub fn customer_key(name: Str) -> Text { unicode.name_key(tidy_name(name)) }

// Each customer's first spelling among these names, by the key that all of its spellings share.
pub fn distinct_customers(names: [Customer]) -> Map<Text, Customer> {
  claim every name in names { result.has(customer_key(name)) }
  claim every key, name in result { names.has(name) and key == customer_key(name) }

  var customers = Map<Text, Customer>()
  for name in names {
    key = customer_key(name)
    if not customers.has(key) { customers[key] = name }
  }

  customers
}

pub table LinenKind | label: Str {
  sheets            | "Sheets"
  pillowcases       | "Pillowcases"
  duvet_covers      | "Duvet covers"
  towels            | "Towels"
  table_linen       | "Table linen"
  scrubs            | "Scrubs"
  workwear          | "Workwear"
  blankets          | "Blankets"
  mixed             | "Mixed"
}

pub data Linen { customer: Customer, kind: LinenKind, weight: Weight }

// Whether the other is the same customer's, and of the same kind, whatever it weighs.
pub fn Linen.is_like(self, other: Linen) -> Bool {
  @kind == other.kind
    and (@customer == other.customer or customer_key(@customer) == customer_key(other.customer))
}

// Whether the other differs at most in how its customer is written.
pub fn Linen.is_same_as(self, other: Linen) -> Bool { @is_like(other) and @weight == other.weight }

// Some loads, counted and weighed together.
pub data Amount { loads: Int = 0, weight: Kilos = 0.0 }

pub fn Amount.of(some_linen: [Linen]) -> Amount {
  Amount {
    loads: some_linen.size,
    weight: Kilos.units(some_linen.sum(linen => linen.weight.units)),
  }
}
