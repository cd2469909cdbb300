// The groups that are drawn together. Each is a circle, or a piece of one that fell apart when a
// guest was lifted out.
import ./gathering { Absence }
import ./partition { Partition }
import ./web { Guest }

// The number says which of the drifting groups a cluster is part of.
pub type Fate = stays | lifted | drifts(Size)

pub data Cluster { members: List<Guest>, circle: Size, fate: Fate }

spec fn is_whole(cluster: Cluster, circles: Partition, absence: Absence?) -> Bool {
  cluster.members.size > 0 and every guest: Guest {
    cluster.members.has(guest)
      == (circles.group_of.get(guest) == cluster.circle and fate_of(guest, absence) == cluster.fate)
  }
}

spec fn are_different(clusters: [Cluster]) -> Bool {
  clusters.all_distinct(cluster => (cluster.circle, cluster.fate))
}

spec fn is_drawn(guest: Guest, clusters: [Cluster]) -> Bool {
  any cluster in clusters { cluster.members.has(guest) }
}

// Those that stay come first, then the lifted guest, and then each drifting group. Within each of
// those, the largest circle is first.
pub fn clusters_of(circles: Partition, absence: Absence?) -> List<Cluster> {
  // Every guest is drawn once, with just those who share their circle and their fate.
  claim are_different(result)
    and every guest in 0..circles.group_of.size { is_drawn(guest, result) }
  claim every cluster in result { is_whole(cluster, circles, absence) }

  fates = fates_in(absence)
  order = circles.largest_first()
  var clusters = List<Cluster>()
  for done, fate in fates {
    invariant are_different(clusters) and every cluster in clusters {
      is_whole(cluster, circles, absence) and fates[..done].has(cluster.fate)
    }

    invariant every guest in 0..circles.group_of.size {
      if fates[..done].has(fate_of(guest, absence)) { is_drawn(guest, clusters) }
    }

    clusters.append(clusters_with(fate, circles, absence, order))
  }

  clusters
}

fn fates_in(absence: Absence?) -> List<Fate> {
  claim every guest: Guest { result.has(fate_of(guest, absence)) }
  claim result.all_distinct(fate => fate)

  [Fate.stays, :lifted] + List.filled_by(absence?.drifting.size else 0, group => Fate.drifts(group))
}

fn clusters_with(
  fate: Fate,
  circles: Partition,
  absence: Absence?,
  order: [Size],
) -> List<Cluster> {
  proved require order.all_distinct(circle => circle)
  claim are_different(result)
    and every cluster in result { is_whole(cluster, circles, absence) and cluster.fate == fate }
  claim every guest, own in circles.group_of {
    if order.has(own) and fate_of(guest, absence) == fate { is_drawn(guest, result) }
  }

  var clusters = List<Cluster>()
  for done, circle in order {
    invariant are_different(clusters) and every cluster in clusters {
      is_whole(cluster, circles, absence)
        and cluster.fate == fate
        and order[..done].has(cluster.circle)
    }

    invariant every guest, own in circles.group_of {
      if order[..done].has(own) and fate_of(guest, absence) == fate { is_drawn(guest, clusters) }
    }

    members = circles.groups[circle].filter(guest => fate_of(guest, absence) == fate)
    if not members.is_empty() { clusters.push(Cluster { members, circle, fate }) }
  }

  clusters
}

pub fn fate_of(guest: Guest, absence: Absence?) -> Fate {
  claim match result {
    :lifted => absence?.guest == guest
    :drifts(group) => absence is some(a)
      and a.guest != guest
      and group < a.drifting.size
      and a.drifting[group].has(guest)
    :stays => if absence is some(a) {
      a.guest != guest and every members in a.drifting { not members.has(guest) }
    }
  }

  known = absence else return :stays
  if guest == known.guest { return :lifted }
  :drifts(known.drifting.find_where(members => members.has(guest)) else return :stays)
}
