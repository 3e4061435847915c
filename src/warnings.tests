fn warnings_for(lines: [Str]) -> List<Text> { warnings(description.parse(lines.join("\n"))) }

test "a misspelled junction cuts off both sides of it" {
  expect warnings_for(["item Well: reservoir -> deck: 1", "item Pump: dekc -> export: 1"]) == [
    `nothing leads from "Well" to the export line`,
    `nothing leads from the reservoir to "Pump"`,
  ]
}

test "a recycle line and an item that's shut in are both connected" {
  expect warnings_for([
    "item Well: reservoir -> a: 0",
    "item Pump: a -> b: 1",
    "item Recycle: b -> a: 1",
    "item Line: b -> export: 1",
  ]).is_empty()
}

test "an upgrade only gets warnings about the items that it adds" {
  expect warnings_for([
    "item Well: reservoir -> deck: 1",
    "upgrade Tie in",
    "add Line: deck -> export: 1",
    "upgrade Backward",
    "add Line: export -> deck: 1",
  ])
    == [
      `nothing leads from "Well" to the export line`,
      `in the upgrade "Backward", nothing leads from the reservoir to "Line"`,
    ]
}

test "a slipped capital in a junction's name gets a warning, though both halves are connected" {
  expect warnings_for([
    "item Well 1: reservoir -> train A: 10000",
    "item Well 2: reservoir -> Train A: 2000",
    "item Pump 1: train A -> export: 2000",
    "item Pump 2: Train A -> export: 10000",
  ]) == [`"train A" and "Train A" are different junctions, and differ only in capitals`]
}
