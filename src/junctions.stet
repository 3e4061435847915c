// A description names its junctions, and a network numbers them.
import ./network { Link }

// A junction's number is its position. So the reservoir and the export line come first, and the
// others follow in the order that they're first named.
pub type Junctions { pub readonly names: Set<Text> }

pub fn Junctions.new() -> Junctions { Junctions { names: Set.of(["reservoir", "export"]) } }

// This is the first junction of that name, so one name never stands for two.
pub spec fn is_named(junction: Size, name: Text, names: [Text]) -> Bool {
  junction < names.size
    and name == names[junction]
    and every earlier in 0..junction { name != names[earlier] }
}

// The link between two named junctions. A name that's new gets the next number.
pub fn Junctions.link(edit self, from: Text, to: Text) -> Link {
  claim (old @names).keys().is_prefix_of(@names.keys())
  claim is_named(result.from, from, @names.keys()) and is_named(result.to, to, @names.keys())

  Link { from: @number(from), to: @number(to) }
}

fn Junctions.number(edit self, name: Text) -> Size {
  claim (old @names).keys().is_prefix_of(@names.keys()) and is_named(result, name, @names.keys())

  if @names.position(name) is some(number) { return number }
  @names.add(name)
  @names.size - 1
}
