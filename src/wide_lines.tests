import ./description

// The items that are merged away. Each is written as "FROM TO CAPACITIES", and named by its
// position.
fn merged_away(items: [Str]) -> List<Int> {
  var text = ""
  for at, item in items {
    words = item.words().list()
    text.add("item {at}: {words[0]} -> {words[1]}: {words[2..].join(" ")}\n")
  }

  links = merged_network(description.parse(text).platform).links
  List.filled_by(links.size, at => at).filter(at => links[at].from == links[at].to)
}

test "a line has to be wider at its lowest than its well is at its best" {
  (line, expected) = each(
    ("5.000001", 1),
    ("9 at 50%, 6 at 50%", 1),
    ("6 at 100%, 0 at 0%", 1),
    ("5", 0),
    ("9 at 50%, 5 at 50%", 0),
    ("9 at 99%, 0 at 1%", 0),
  )
  expect merged_away(["reservoir head 3 at 50%, 5 at 50%", "head export {line}"]).size == expected
}

test "a header is measured against all of the wells behind it, and not against the pipe before" {
  wells = ["reservoir a 5", "reservoir b 5", "reservoir c 5"]
  expect merged_away(wells + ["a b 16", "b c 16", "c export 16"]) == [3, 4, 5]
  expect merged_away(wells + ["a b 16", "b c 10", "c export 16"]) == [3, 5]
  expect merged_away(wells + ["a b 16", "b c 16", "c export 15"]) == [3, 4]
}

test "a well that has two routes to a line is counted once" {
  expect merged_away(["reservoir a 5", "a b 5", "a c 5", "b c 5", "c export 6"]) == [4]
}

test "a junction with a way out to somewhere else isn't merged" {
  expect merged_away(["reservoir a 5", "a b 9", "a export 9", "b export 1"]).is_empty()
  expect merged_away(["reservoir a 5", "a b 9", "a b 1", "b export 1"]) == [1, 2]
}

test "items side by side are measured by their total" {
  expect merged_away(["reservoir a 5", "a export 3", "a export 3"]) == [1, 2]
  expect merged_away(["reservoir a 5", "a export 3", "a export 3 at 50%, 2 at 50%"]).is_empty()
}

test "a line to a dead end, or back into the reservoir, is no way out" {
  stub = each("a stub 9", "a reservoir 9", "a b 9")
  expect merged_away(["reservoir a 5", "a export 6", stub, "b reservoir 1"]).has(1)
}

test "what comes back from a line's far end, or from the export line, isn't behind it" {
  back = each("deck head 99", "export head 99")
  expect merged_away([
    "reservoir head 5",
    "head deck 6",
    "reservoir deck 99",
    "deck export 1",
    back,
  ]).has(1)
}

test "capacities that add up to more than an Int holds are too much for any line" {
  expect merged_away(["reservoir a 9e12", "reservoir a 9e12", "a export 9.2e12"]).is_empty()
}
