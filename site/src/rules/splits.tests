import ../data/sample { larkfield }
import ./examples { request_for }
import ./findings { findings_of }

fn codes(split: Plan?) -> Text {
  plan = split else return "no split"
  plan.wards.map(on_ward => on_ward.stand_in.code).join(" ")
}

test "two kinds of tubing replace nothing, and outlast either alone" {
  plan = best_split(larkfield, request_for("TUB-100"), Map()) else panic("there's a split")
  expect codes(plan) == "TUB-500 TUB-500 TUB-500 TUB-110 TUB-110"
  :split(first, second) = plan.stand_ins else panic("it has two stand-ins")
  expect (first.code, second.code) == ("TUB-110", "TUB-500")
  expect findings_of(plan).is_empty() and plan.days_of_supply() == 114 and plan.cost() == 8189.00
}

test "what both halves need has one line, with the shelf counted once" {
  fixed: Fixed = Map.of_pairs([("Intensive care", "TUB-110"), ("Emergency", "TUB-200")])
  plan = best_split(larkfield, request_for("TUB-100"), fixed) else panic("there's a split")

  // The two wards need 24 and 18 clamps, and 5 are on the shelf.
  expect plan.order.map(line => "{line.packs} {line.item.code}")
    == ["21 TUB-110", "11 TUB-200", "5 HLD-30", "37 CLP-20", "14 CAP-25"]
}

// Three wards use the same amount, and nothing tells the candidates apart but their places.
fn among_equals(take candidates: List<Text>, take fixed: List<(Text, Text)> = []) -> Text {
  missing = examples.item("old", :tubing)
  hospital = Hospital {
    items: [missing] + candidates.map(code => examples.item(code, :tubing)),
    wards: ["A", "B", "C"].map(name => examples.ward(name, [("old", 1)])),
    catalog_records: [],
  }

  request = Request { missing, required: [], cover_days: 30, priority: :fewest_changes }
  codes(best_split(hospital, request, Map.of_pairs(fixed)))
}

test "a full tie goes by the first ward that differs, and by the catalog's order and not the codes" {
  expect among_equals(["z", "y", "x"]) == "z z y"
  expect among_equals(["z", "y", "x"], fixed: [("B", "x")]) == "z x z"
}

test "a split has exactly two stand-ins, whatever is fixed" {
  expect among_equals([]) == "no split" and among_equals(["x"]) == "no split"
  expect among_equals(["x", "y"], fixed: [("A", "x"), ("B", "x")]) == "x x y"
  expect among_equals(["x", "y"], fixed: [("A", "x"), ("B", "x"), ("C", "x")]) == "no split"
  expect among_equals(["x", "y", "z"], fixed: [("A", "x"), ("B", "y"), ("C", "z")]) == "no split"
}

test "a choice binds nothing if it's not of a candidate, or not for a ward that needs one" {
  expect among_equals(["x", "y"], fixed: [("A", "old"), ("B", "gone"), ("D", "y")]) == "x x y"
}
