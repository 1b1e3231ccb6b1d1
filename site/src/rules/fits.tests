import ./examples { clash, fit }

test "a record is found from either item" {
  records = [fit("A", "B"), clash("C", "A")]
  expect fit_between(records, "B", "A") == :fits
  expect fit_between(records, "A", "C") == :clashes
}

test "a fit isn't carried along a chain of other fits" {
  expect fit_between([fit("A", "B"), fit("B", "C"), fit("C", "D")], "A", "D") == :unknown
  expect fit_between([], "A", "A") == :unknown
}

test "a later record overrules an earlier one" {
  expect fit_between([fit("A", "B"), clash("B", "A")], "A", "B") == :clashes
}
