// Words a comparison for the person who maintains the table.
import ./comparison { Comparison }
import ./existing { Table }

fn entries(count: Int) -> Text { count.with_noun("entry", "entries") }

fn verdict(result: Comparison) -> Text {
  compared = "{entries(result.compared)} through eps^{result.derived.order}"
  if result.wrong.is_empty() { return "Compared {compared}: no disagreement." }
  first = result.wrong[0]
  "Compared {compared}: {result.wrong.size} wrong, first at line {first.line}, {first.label}."
}

pub fn write(result: Comparison, theirs: Table) -> Text {
  var text = result.derived.heading() + "\n"
  for entry in result.wrong {
    text.add("line {entry.line}: {entry.label}\n")
    text.add("  table:   {entry.written}\n")
    text.add("  derived: {result.derived.get(entry.label)}\n\n")
  }

  text.add("{verdict(result)}\n")
  if result.skipped > 0 {
    text.add("Not compared: {entries(result.skipped)} of a higher order.\n")
  }

  omissions = result.omissions(theirs)
  if omissions.first() is some(label) {
    count = omissions.size.with_noun("nonzero coefficient", "nonzero coefficients")
    text.add("Not in the table: {count}, first {label} = {result.derived.get(label)}.\n")
  }

  for other in result.alternatives(theirs) {
    text.add("The stated convention may be mistaken: with `amplitude: {other.convention.name}`, ")
    text.add("{entries(other.wrong)} would be wrong.\n")
  }

  text
}
