import ./description
import ./samples { Sample, platform_of }

test "a bank has the items that run the same way, wherever they're written" {
  text = """
    item A: reservoir -> h: 4
    item Back: h -> reservoir: 7
    item Out: h -> export: 6
    item B: reservoir -> h: 4 at 50%, 2 at 50%
    """
  banks = Banks.of(description.parse(text).platform)
  expect banks.items_by_bank().map(items => items.map(item => item.name))
    == [["A", "B"], ["Back"], ["Out"]]
}

test "two items are in one bank just when they have the same link, once wide lines are merged" (
  sample: Sample,
) {
  banks = Banks.of(platform_of(sample.machines()))
  links = banks.merged.links
  expect banks.bank_of.map(bank => banks.bank_network.links[bank]) == links
  expect banks.bank_network.links.size == Set.of(links).size
}
