// Compares an existing table with the series that's derived under the table's own convention.
import ./coefficients { Coefficients }
import ./existing { Entry, Table }
import ./oscillator { Oscillator }

pub data Comparison {
  derived: Coefficients,
  compared: Size,
  skipped: Size,  // These entries are beyond the order that was asked for.
  wrong: List<Entry>,
}

pub table Problem    | message: Str {
  nothing_to_compare | "it has no entries through that order"
  unstated_value     | "its entries leave out A, so add their powers of A, or a line such as `A = 1`"
}

fn disagrees(entry: Entry, derived: Coefficients) -> Bool {
  entry.label.order <= derived.order and entry.value != derived.get(entry.label)
}

fn wrong_entries(theirs: Table, derived: Coefficients) -> List<Entry> {
  proved require derived.amplitude == theirs.amplitude

  theirs.entries.filter(entry => disagrees(entry, derived)).sorted_by(entry => entry.label.rank())
}

// A table of bare fractions may have its powers of A implied, and be right.
fn leaves_out_amplitude(theirs: Table, derived: Coefficients, wrong: [Entry]) -> Bool {
  not theirs.entries.any(entry => entry.value.has_variable())
    and wrong.any(entry => not entry.value.is_zero() and derived.get(entry.label).has_variable())
}

// Compares the entries through `order`, or all of them if it's none.
pub fn compare(oscillator: Oscillator, theirs: Table, order: u32?) -> Comparison {
  orders = theirs.entries
    .map(entry => entry.label.order)
    .filter(n => order is not some(limit) or n <= limit)
  highest = orders.max() else fail Problem.nothing_to_compare
  derived = coefficients.derive(oscillator, theirs.amplitude, highest)
  wrong = wrong_entries(theirs, derived)
  if leaves_out_amplitude(theirs, derived, wrong) { fail Problem.unstated_value }

  Comparison { derived, compared: orders.size, skipped: theirs.entries.size - orders.size, wrong }
}
