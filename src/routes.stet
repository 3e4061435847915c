// Warns of items that point backward, or are cut off from the reservoir or the export line.
import ./description { Description }
import ./network { Link, Network, export_line, reservoir }
import ./platform { Platform, Upgrade }

pub fn of_today(platform: Platform) -> List<Text> {
  links = platform.network.links
  items =
    List.filled_by(links.size, at => NamedLink { name: platform.items[at].name, link: links[at] })
  Routes.of(platform.network).misrouted(items).map(item => item.warning())
}

// The warnings for the items that this upgrade adds, if it's the only one that's made.
pub fn of_upgrade_alone(upgrade: Upgrade, described: Description) -> List<Text> {
  misrouted_additions(described, [upgrade])[0].map(item => item.warning())
}

// One upgrade may be waiting for another to connect it. For each upgrade, this warns of the items
// that are cut off even with all of them made, which no plan could improve on.
pub fn cut_off_in_every_plan(described: Description) -> List<List<Text>> {
  misrouted_additions(described, described.upgrades)
    .map(items => items.filter_map(item => item.warning_for_every_plan()))
}

// For each of these upgrades, the items that it adds and that are misrouted once all are made.
fn misrouted_additions(described: Description, upgrades: [Upgrade]) -> List<List<Misrouted>> {
  var network = copy described.platform.network, junctions = copy described.junctions
  added = upgrades.map(upgrade => upgrade.additions.map((name, addition) => {
    link = junctions.link(addition.from, addition.to)
    network.add(link)
    NamedLink { name, link }
  }))

  routes = Routes.of(network)
  added.map(items => routes.misrouted(items))
}

data NamedLink { name: Str, link: Link }

// Whether each junction has a route from the reservoir, and whether it has one to the export line.
data Routes { is_fed: List<Bool>, is_drained: List<Bool> }

fn Routes.of(network: Network) -> Routes {
  Routes {
    is_fed: network.reachable(reservoir, at => network.links[at].to),
    is_drained: network.reachable(export_line, at => network.links[at].from),
  }
}

// Why an item can't bring anything to the export line.
type Reason = out_of_export | into_reservoir | unfed | undrained
data Misrouted { name: Text, reason: Reason }

fn Routes.misrouted(self, items: [NamedLink]) -> List<Misrouted> {
  items.filter_map(item => Misrouted { name: item.name, reason: try @reason_for(item.link) })
}

fn Routes.reason_for(self, link: Link) -> Reason? {
  if link.from == export_line { return :out_of_export }
  if link.to == reservoir { return :into_reservoir }
  if not @is_fed[link.from] { return :unfed }
  if @is_drained[link.to] { none } else { :undrained }
}

fn Misrouted.warning(self) -> Text {
  match @reason {
    :out_of_export => "\"{@name}\" points backward, out of the export line"
    :into_reservoir => "\"{@name}\" points backward, into the reservoir"
    :unfed => "nothing leads from the reservoir to \"{@name}\""
    :undrained => "nothing leads from \"{@name}\" to the export line"
  }
}

// A backward item has already had its warning, which no other upgrade could change.
fn Misrouted.warning_for_every_plan(self) -> Text? {
  match @reason {
    :out_of_export | :into_reservoir => none
    :unfed => "\"{@name}\" is cut off from the reservoir in every plan"
    :undrained => "\"{@name}\" is cut off from the export line in every plan"
  }
}
