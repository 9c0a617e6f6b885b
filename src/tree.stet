// The shape of the network: sites joined by links, with the source at the root.
import ./protocol/distances { Distance }
import ./protocol/messages { NodeId, Zone, Zones }

pub const source: NodeId = 0

// Every site forwards messages. A member also takes part in the protocol.
pub type Role = member | router

pub data Link { to: NodeId, delay: Distance }
pub data Site { name: Text, role: Role, links: List<Link> = [], from_source: Duration = 0s }

// A site can only be added below an earlier one, so there are no cycles and no islands.
pub type Tree {
  pub readonly sites: List<Site>,
  pub readonly zones: Set<Zone> = Set(),  // As declared, so without the whole group.
  ids: Map<Text, NodeId>,
}
  claim every id in 1..@sites.size { @sites[id].links.size > 0 and @sites[id].links[0].to < id }

  // Every link joins a site to its parent.
  claim every id, site in @sites {
    every link in site.links { @is_parent(link.to, id) or @is_parent(id, link.to) }
  }

pub fn Tree.new(source_name: Str) -> Tree {
  var ids = Map<Text, NodeId>()
  ids[source_name] = source
  Tree { sites: [Site { name: source_name, role: :member }], ids }
}

pub fn Tree.add(edit self, name: Str, role: Role, parent: NodeId, delay: Distance) {
  require parent < @sites.size, @find(name) is none

  id = @sites.size
  from_source = @sites[parent].from_source + delay
  @sites[parent].links.push(Link { to: id, delay })
  @sites.push(Site { name, role, links: [Link { to: parent, delay }], from_source })
  @ids[name] = id
}

pub fn Tree.add_zone(edit self, top: NodeId) {
  require source < top < @sites.size

  @zones.add(top)
}

pub fn Tree.find(self, name: Str) -> NodeId? { @ids.get(name) }

pub fn Tree.name(self, id: NodeId) -> Str { @sites[id].name }

pub fn Tree.are_neighbors(self, a: NodeId, b: NodeId) -> Bool {
  @sites[a].links.any(link => link.to == b)
}

pub fn Tree.receiver_count(self) -> Int { @sites.count(site => site.role is :member) - 1 }

// For each site, how many members are at it or under it.
pub fn Tree.member_counts(self) -> List<Int> {
  var counts = @sites.map(site => if site.role is :member { 1 } else { 0 })
  for id in reverse 1..@sites.size { counts[@parent(id)] += counts[id] }
  counts
}

pub fn Tree.zones_around(self, id: NodeId) -> Zones {
  require id < @sites.size

  claim result[0] == source and every zone in result { @is_in(id, zone) }

  // A deep tree without zones isn't climbed once for each member.
  if @zones.is_empty() { return [source] }

  var outward = List<Zone>(), site = id
  while site != source {
    invariant every zone: Zone {
      if @is_in(site, zone) { @is_in(id, zone) }
    }

    if @zones.has(site) { outward.push(site) }
    site = @parent(site)
  }

  outward.push(source)
  outward.reversed()
}

// The source has none. Any other site's first link leads to it.
fn Tree.parent(self, id: NodeId) -> NodeId { @sites[id].links[0].to }

// Whether a link from a site in the zone leads out of it. Only the one above its top does.
pub fn leaves_zone(zone: Zone, from: NodeId, to: NodeId) -> Bool { from == zone and to < from }

spec fn Tree.is_parent(self, upper: NodeId, lower: NodeId) -> Bool {
  upper < lower < @sites.size and @sites[lower].links.first()?.to == upper
}

// Whether the site is the zone's top, or under it.
pub spec fn Tree.is_in(self, site: NodeId, zone: Zone) -> Bool {
  decreases site
  claim if result { zone <= site }

  if zone == source or site == zone { return true }
  up = @sites.get(site)?.links.first() else return false
  up.to < site and @is_in(up.to, zone)
}

// It picks out every link that leaves the zone, and none that stays inside.
pub proof fn Tree.leaves_zone_is_exact(self, zone: Zone, from: NodeId) {
  require from < @sites.size, @is_in(from, zone)

  claim every link in @sites[from].links {
    leaves_zone(zone, from, link.to) == not @is_in(link.to, zone)
  }
}

test "links go both ways, and only members besides the source are receivers" {
  var tree = Tree("studio")
  tree.add("core", :router, source, 10ms)
  tree.add("ann", :member, 1, 5ms)

  expect tree.find("ann") == 2 and tree.name(2) == "ann" and tree.find("bob") is none
  expect tree.are_neighbors(1, 2) and tree.are_neighbors(2, 1) and not tree.are_neighbors(0, 2)
  expect tree.receiver_count() == 1 and tree.sites[2].from_source == 15ms
}

test "a site's zones run from the whole group inward, in whatever order they were declared" {
  var tree = Tree("studio")
  for (name, parent) in [("campus", 0), ("hall", 1), ("ann", 2), ("bob", 3), ("far", 0)] {
    tree.add(name, :member, parent, 1ms)
  }

  expect tree.zones_around(4) == [0]
  for top in [3, 1] { tree.add_zone(top) }
  expect List.filled_by(6, id => tree.zones_around(id))
    == [[0], [0, 1], [0, 1], [0, 1, 3], [0, 1, 3], [0]]
}
