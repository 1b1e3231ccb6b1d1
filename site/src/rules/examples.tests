// Builds the small hospitals that the tests of the rules use.
import ./fits { Pair, Record }

pub fn fit(first: Str, second: Str) -> Record {
  Record { pair: Pair { first, second }, does_fit: true, source: "Test" }
}

pub fn clash(first: Str, second: Str) -> Record { Record { ..fit(first, second), does_fit: false } }
