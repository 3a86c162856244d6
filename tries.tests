import ./plate { NoSuchWell }

// The lines of the example in PROTOCOL.md.
const a1: Str = "WELL A1 0.0412"
const a2: Str = "WELL A2 1.2500"
const af48: Str = "WELL AF48 OVER"
const end: Str = "END d111f35e"

fn receive(lines: [Str]) -> Received {
  var requested = Selection.new(:wells_1536)
  for name in ["AF48", "A1", "A2"] { requested.add(name) }
  var received = Received.new(requested)
  for line in lines {
    received.add(protocol.parse_line(line) else panic("the test's lines parse"))
  }

  received
}

fn names(wells: [Well]) -> Text { wells.map(well => well.name()).join(" ") }

test "lines in any order make a table in plate order" {
  results = receive([af48, end, a2, a1]).results() else panic("every line came")
  expect names(results.readings.keys()) == "A1 A2 AF48"
  expect results.get("A1") == :value(0.0412) and results.get("A02") == :value(1.25)
  expect results.get("AF48") == :over_range and names(results.over_range()) == "AF48"
  expect results.get("A3") is none
  expect results.get("AG1") fails NoSuchWell { .. }
}

test "a repeated line, or one for a well that wasn't requested, is left out" {
  received = receive([a1, a1, "WELL B1 9.0000", a2, af48, end, end])
  expect received.missing_count() == 0
  expect received.results()?.readings.size == 3
}

test "there's no table while a line is missing" {
  no_a2 = receive([a1, af48, end])
  no_end = receive([a1, a2, af48])
  expect no_a2.results() is none
    and no_a2.missing_count() == 1
    and names(no_a2.missing_wells()) == "A2"
  expect no_end.results() is none and no_end.missing_count() == 1 and no_end.missing_wells() == []
}

test "there's no table if a value was changed, or two were swapped" {
  expect receive([a1, "WELL A2 1.2600", af48, end]).results() is none
  expect receive(["WELL A2 0.0412", "WELL A1 1.2500", af48, end]).results() is none
}
