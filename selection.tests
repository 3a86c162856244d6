fn names(selection: Selection) -> Text { selection.wells().map(well => well.name()).join(" ") }

test "a block is the same from any pair of opposite corners" {
  (corner, opposite) = each(("Z9", "AA11"), ("AA11", "Z9"), ("Z11", "AA9"), ("AA9", "Z11"))
  var selection = Selection.new(:wells_1536)
  selection.add_block(corner, opposite)
  expect names(selection) == "Z9 Z10 Z11 AA9 AA10 AA11"
}

test "a block may be one well" {
  var selection = Selection.new(:wells_96)
  selection.add_block("H12", "H12")
  expect names(selection) == "H12"
}

test "wells are listed once each, in plate order" {
  var selection = Selection.new(:wells_96)
  for name in ["C1", "A10", "A02", "C1"] { selection.add(name) }
  selection.add_block("A1", "B2")
  expect names(selection) == "A1 A2 A10 B1 B2 C1"
  expect selection.size() == 6
}

test "a name or a corner that's off the plate adds nothing" {
  var selection = Selection.new(:wells_96)
  expect selection.add("A13") fails NoSuchWell { name: "A13", format: :wells_96 }
  expect selection.add_block("A1", "I1") fails NoSuchWell { name: "I1", .. }
  expect selection.add_block("AA1", "A1") fails NoSuchWell { name: "AA1", .. }
  expect selection.size() == 0
}

test "a whole plate has all of its format's wells" {
  expect Format.all.map(format => Selection.whole_plate(format).size()) == [96, 384, 1536]
}
