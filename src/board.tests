import sim

test "looking at the board copies nothing, whatever is on it" (saved: Records, names: List<Text>) {
  gateways = Map.of(names, name => (name, fleet.Gateway { role: :wireless }))
  findings = Findings { latest: Frozen.of(Fleet { gateways, records: saved }) }
  var seen = findings.fleet()
  expect sim.bytes_allocated(() => seen = findings.fleet()) == 0
  expect seen.records == saved and seen.gateways.size == gateways.size
}
