// The groups that are drawn together. Each is a circle, or a piece of one that fell apart when a
// guest was lifted out.
import ./gathering { Absence }
import ./partition { Partition }
import ./web { Guest }

// The number says which of the drifting groups a cluster is part of.
pub type Fate = stays | lifted | drifts(Size)

pub data Cluster { members: List<Guest>, circle: Size, fate: Fate }

// Those that stay come first, then the lifted guest, and then each drifting group. Within each of
// those, the largest circle is first.
pub fn clusters_of(circles: Partition, absence: Absence?) -> List<Cluster> {
  var fates: List<Fate> = [:stays, :lifted]
  for group in 0..(absence?.drifting.size else 0) { fates.push(:drifts(group)) }

  order = circles.largest_first()
  var clusters = List<Cluster>()
  for fate in fates {
    for circle in order {
      members = circles.groups[circle].filter(guest => fate_of(guest, absence) == fate)
      if not members.is_empty() { clusters.push(Cluster { members, circle, fate }) }
    }
  }

  clusters
}

pub fn fate_of(guest: Guest, absence: Absence?) -> Fate {
  known = absence else return :stays
  if guest == known.guest { return :lifted }
  :drifts(known.drifting.find_where(members => members.has(guest)) else return :stays)
}
