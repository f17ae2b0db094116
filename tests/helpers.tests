// Helpers that several files of tests share.

import mangler { mangle }

// Every run of one to `max_count` parts, shortest first. A part may come more than once.
pub fn byte_runs(parts: [List<u8>], max_count: Int) -> List<List<u8>> {
  var runs = List<List<u8>>(), longest: List<List<u8>> = [[]]
  for _ in 0..max_count {
    longest = longest.flat_map(run => parts.map(part => run + part))
    runs.extend(longest)
  }

  runs
}

// The same, for parts that are text.
pub fn text_runs(parts: [Text], max_count: Int) -> List<Text> {
  byte_runs(parts.map(part => copy part.bytes), max_count).map(run => run.utf8_lossy())
}

// Many tests loop over these, and would pass if there were none.
test "the runs have each part in each place" {
  expect text_runs(["a", "é."], 2) == ["a", "é.", "aa", "aé.", "é.a", "é.é."]
  expect byte_runs([[0xc3], [0xff], [0]], 4).size == 3 + 9 + 27 + 81
}

pub fn caseless(name: Str, reserved: [Text] = []) -> Text { mangle(name, reserved, :caseless) }
