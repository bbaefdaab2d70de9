// Compares an existing table with the series that's derived in the table's own convention and
// units.
import ./coefficients { Amplitude, Coefficients, Label, Units }
import ./convention { Convention }
import ./existing { Entry, Table }
import ./lindstedt
import ./oscillator { Oscillator }
import ./polynomial { Monomial }
import ./rational

pub data Comparison {
  derived: Coefficients,
  compared: Size,
  skipped: Size,  // These entries are beyond the order that was asked for.
  wrong: List<Entry>,
}

pub table Problem    | message: Str {
  nothing_to_compare | "it has no entries through that order"
  unstated_value     | "its entries leave out A, so add their powers of A, or a line such as `A = 1`"
  unstated_units     | "it doesn't say what units omega is in, so add a line `frequency: relative` for units of the linear frequency, or `frequency: absolute` for the true frequency"
  irrational_omega   | "the linear frequency isn't a fraction, so with `frequency: absolute`, give omega^2[n] in place of omega[n]"
  period_units       | "period[n] is in units of the linear period, so give it in a table that says `frequency: relative`"
}

// What has to be derived for the entries to compare. `line` is the first that has the highest
// order.
pub data Scope { order: u32, line: Int, has_period: Bool }

// The highest order to compare is beyond the limit.
pub data OrderTooHigh { scope: Scope }

// Whether each power of A has the same number in front of it as in the solution.
pub spec fn is_right(entry: Entry, derived: Coefficients) -> Bool {
  every monomial: Monomial {
    entry.value.weight(monomial) == derived.weight(entry.label, monomial)
  }
}

// Whether the solution has no power of A in this coefficient.
spec fn is_number(label: Label, derived: Coefficients) -> Bool {
  every monomial: Monomial {
    monomial == Monomial {} or derived.weight(label, monomial) == rational.integer(0)
  }
}

fn disagrees(entry: Entry, derived: Coefficients) -> Bool {
  claim result == (entry.label.order <= derived.order and not is_right(entry, derived))

  entry.label.order <= derived.order and not entry.value.has_same_value(derived.get(entry.label))
}

fn wrong_entries(theirs: Table, derived: Coefficients) -> List<Entry> {
  proved require derived.amplitude == theirs.amplitude and derived.units == theirs.units
  claim every j in 0..result.size {
    every i in 0..j { result[i].label.order <= result[j].label.order }
  }

  theirs.entries.filter(entry => disagrees(entry, derived)).sorted_by(entry => entry.label.rank())
}

// A table of bare fractions may be right for some value of A, even 0.
fn leaves_out_amplitude(theirs: Table, derived: Coefficients) -> Bool {
  claim if result { derived.amplitude.value is none }

  not theirs.entries.any(entry => entry.uses_amplitude())
    and theirs.entries.any(
      entry => entry.label.order <= derived.order and derived.get(entry.label).has_variable()
    )
}

// Refuses a table whose frequencies or periods can't be judged, and then one that has nothing to
// compare or too high an order. None of that takes any deriving.
fn scope_or_refuse(oscillator: Oscillator, theirs: Table, order: u32?) -> Scope {
  places = theirs.entries
    .map(entry => (entry.label, entry.line))
    .filter(((label, _)) => order is not some(limit) or label.order <= limit)
  has_frequency = places.any(((label, _)) => label.quantity is :omega | :omega_squared)
  if has_frequency and oscillator.needs_units() and theirs.units is none {
    fail Problem.unstated_units
  }

  if places.any(((label, _)) => label.quantity.is_irrational(oscillator, theirs.units)) {
    fail Problem.irrational_omega
  }

  has_period = places.any(((label, _)) => label.quantity is :period)
  if has_period and oscillator.needs_units() and theirs.units is not some(:relative) {
    fail Problem.period_units
  }

  (highest, line) = places.max_by(((label, _)) => label.order) else fail Problem.nothing_to_compare
  scope = Scope { order: highest.order, line, has_period }
  if scope.order > lindstedt.max_order { fail OrderTooHigh { scope } }
  scope
}

// Whether both sides are known to be in the same units, in which the true value can be written
// down.
spec fn can_judge(entry: Entry, oscillator: Oscillator, units: Units?) -> Bool {
  if entry.label.quantity is :x(_) { return true }
  is_unit_frequency = oscillator.stiffness.value() == rational.integer(1)
  match units {
    none => is_unit_frequency
    some(:relative) => true
    some(:absolute) if entry.label.quantity is :period => is_unit_frequency
    some(:absolute) =>
      entry.label.quantity is :omega_squared or oscillator.linear_frequency is not none
  }
}

pub fn ignore_scope(_scope: Scope) {}

// Compares the entries through `order`, or all of them if it's none. It calls `before_deriving`
// once the table has passed every check that's quick.
pub fn compare(
  oscillator: Oscillator,
  theirs: Table,
  order: u32?,
  before_deriving: fn(Scope) = ignore_scope,
) -> Comparison {
  // Both sides are about the same point, or neither is about one.
  proved require identical(oscillator.about(), theirs.about)

  // The table is held against a solution of this oscillator.
  claim if succeeds { identical(result.derived.oscillator, oscillator) }

  // Both sides use the amplitude and the units that the table states.
  claim if succeeds { result.derived.amplitude == theirs.amplitude }
  claim if succeeds { result.derived.units == theirs.units }

  // No entry is judged in units that were guessed.
  claim if succeeds {
    every entry in theirs.entries {
      entry.label.order > result.derived.order or can_judge(entry, oscillator, theirs.units)
    }
  }

  // A period is judged only against one that was derived.
  claim if succeeds and not result.derived.has_period() {
    every entry in theirs.entries {
      entry.label.order > result.derived.order or entry.label.quantity is not :period
    }
  }

  // A table that never mentions A is judged only on entries that are the same for any A.
  claim if succeeds and every entry in theirs.entries { not entry.written.has('A') } {
    every entry in theirs.entries {
      entry.label.order > result.derived.order or is_number(entry.label, result.derived)
    }
  }

  // Only an entry that really differs is marked wrong.
  claim if succeeds {
    every entry in result.wrong {
      theirs.entries.has(entry)
        and entry.label.order <= result.derived.order
        and not is_right(entry, result.derived)
    }
  }

  // No entry through the order is overlooked.
  claim if succeeds {
    every entry in theirs.entries {
      if entry.label.order <= (order else u32.max_value()) {
        entry.label.order <= result.derived.order
          and (is_right(entry, result.derived) or result.wrong.has(entry))
      }
    }
  }

  // Nothing beyond the order that was asked for is compared.
  claim if succeeds { result.derived.order <= (order else u32.max_value()) }

  // Nothing is wrong at a lower order than the entry that's reported first.
  claim if succeeds {
    every entry in result.wrong { result.wrong[0].label.order <= entry.label.order }
  }

  // The counts that are reported are true.
  claim if succeeds {
    result.compared
        == theirs.entries.count(entry => entry.label.order <= (order else u32.max_value()))
      and result.compared + result.skipped == theirs.entries.size
  }

  claim if succeeds {
    result.wrong.size == theirs.entries.count(
      entry => entry.label.order <= result.derived.order and not is_right(entry, result.derived)
    )
  }

  // A table is refused only if it has nothing to compare, has a frequency or a period that can't be
  // judged, has an entry to compare beyond order 1000, or never mentions A.
  claim if fails {
    every entry in theirs.entries { entry.label.order > (order else u32.max_value()) }
      or any entry in theirs.entries {
        entry.label.order <= (order else u32.max_value())
          and (not can_judge(entry, oscillator, theirs.units) or entry.label.order > 1000)
      }
      or (theirs.amplitude.value is none
        and every entry in theirs.entries { not entry.written.has('A') })
  }

  scope = scope_or_refuse(oscillator, theirs, order)
  before_deriving(scope)
  derived =
    coefficients.derive(oscillator, theirs.amplitude, theirs.units, scope.order, scope.has_period)
  if leaves_out_amplitude(theirs, derived) { fail Problem.unstated_value }

  wrong = wrong_entries(theirs, derived)
  compared = theirs.entries.count(entry => entry.label.order <= scope.order)
  Comparison { derived, compared, skipped: theirs.entries.size - compared, wrong }
}

// Another convention, and how many of the table's entries would be wrong under it.
pub data Alternative { convention: Convention, wrong: Size }

// Returns the other conventions that would leave fewer wrong entries, since the table may be right
// and its stated convention wrong.
pub fn Comparison.alternatives(self, theirs: Table) -> List<Alternative> {
  Convention.all
    .filter(convention => convention != theirs.amplitude.convention)
    .filter_map(convention => {
      amplitude = Amplitude { ..theirs.amplitude, convention }
      Alternative { convention, wrong: try @fewer_wrong(theirs, amplitude, @derived.order) }
    })
}

// Counts the entries through `order` that would be wrong with another amplitude. Returns none if
// that's no fewer than are wrong now.
fn Comparison.fewer_wrong(self, theirs: Table, amplitude: Amplitude, order: u32) -> Size? {
  proved require order <= lindstedt.max_order

  // The low orders are much quicker to derive, and they usually rule a convention out.
  if order > 0 and @fewer_wrong(theirs, amplitude, order / 2) is none { return none }

  other =
    coefficients.derive(@derived.oscillator, amplitude, theirs.units, order, @derived.has_period())
  wrong = theirs.entries.count(entry => disagrees(entry, other))
  if wrong < @wrong.size { wrong } else { none }
}

// Returns the coefficients that aren't 0 and that the table leaves out, lowest order first. It only
// looks between the lowest and the highest order that the table gives for each series.
pub fn Comparison.omissions(self, theirs: Table) -> List<Label> {
  var listed = Set<Label>(), spans = Map<Text, (u32, u32)>()
  for entry in theirs.entries {
    order = entry.label.order
    listed.add(entry.label)
    edit span = spans.get_or_insert(entry.label.quantity.series(), (order, order))
    span = (min(span.0, order), max(span.1, order))
  }

  @derived.values.filter_map((label, value) => {
    (lowest, highest) = try spans.get(label.quantity.series())
    is_expected = lowest <= label.order <= highest and not value.is_zero()
    if is_expected and not listed.has(label) { some(label) } else { none }
  })
}
