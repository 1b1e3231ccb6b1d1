import ./examples { misfit, fit }

test "a record is found from either item" {
  records = [fit("A", "B"), misfit("C", "A")]
  expect fit_between(records, "B", "A") == :fits
  expect fit_between(records, "A", "C") == :misfit
}

test "a fit isn't carried along a chain of other fits" {
  expect fit_between([fit("A", "B"), fit("B", "C"), fit("C", "D")], "A", "D") == :unknown
  expect fit_between([], "A", "A") == :unknown
}

test "a later record overrules an earlier one" {
  expect fit_between([fit("A", "B"), misfit("B", "A")], "A", "B") == :misfit
}
