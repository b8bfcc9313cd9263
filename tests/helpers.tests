// Checks that no two entries share a port and protocol, or a flow.
pub fn expect_no_clashes(entries: [Entry]) {
  expect Set.of(entries.map(entry => place_of(entry))).size == entries.size
  expect Set.of(entries.map(entry => entry.flow)).size == entries.size
}
