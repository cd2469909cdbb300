import ./clusters { clusters_of }
import ./footprints { Patch }
import ./gathering { Gathering }
import ./helpers/weddings { wedding_of }
import ./party { Party }

const canvas = Canvas { width: 1000.0, height: 600.0 }

type OneOfMany = Size where it < 24

fn patches_of(as_web: WebLayout, guest: Guest) -> List<Patch> {
  as_web.footprints[guest].at(as_web.layout.places[guest].times(1.0 / as_web.layout.scale))
}

fn check_is_clear(as_web: WebLayout, web: Web, clusters: [Cluster]) {
  var taken = List<Patch>()
  for guest in 0..web.size() {
    patches = patches_of(as_web, guest)
    for patch in patches {
      expect not taken.any(other => other.overlaps(patch))
      for corner in patch.corners().map(it => it.times(as_web.layout.scale)) {
        expect 0.0 < corner.x < canvas.width and 0.0 < corner.y < canvas.height
      }
    }

    taken.extend(patches)
  }

  // Nobody appears to be in a disc that isn't their own, and those who know nobody are below them
  // all.
  for number, cluster in clusters {
    if knows_nobody(cluster, web) { continue }
    disc = as_web.discs[number]
    for guest, place in as_web.layout.places {
      expect (place.distance_to(disc.center) < disc.radius) == cluster.members.has(guest)
      if clusters.any(it => it.members == [guest] and knows_nobody(it, web)) {
        expect place.y > disc.center.y + disc.radius
      }
    }
  }
}

fn check_party(party: Party, lifted: Guest) -> WebLayout {
  gathering = Gathering.of(party)
  (web, names) = (gathering.web, gathering.names)
  circles = gathering.cutting.stages[gathering.cutting.best_stage()].circles

  together = clusters_of(circles, none)
  before = lay_out_web(web, names, together, canvas)
  check_is_clear(before, web, together)

  apart = clusters_of(circles, gathering.absence_of(lifted))
  check_is_clear(lay_out_web(web, names, apart, canvas, before: before), web, apart)
  before
}

test "every name has room, in its own disc" (
  pairs: List<(OneOfMany, OneOfMany)>,
  lifted: OneOfMany,
  lengths: [u8; 24],
) {
  set_time_limit(120s)
  names = List.filled_by(24, guest => Text("{guest} {"Wm".repeat(lengths[guest] % 8)}".trim()))
  var party = Party()
  for name in names { _ = party.invite(name) }
  for (a, b) in pairs { party.befriend(names[a], names[b]) }
  _ = check_party(party, lifted)
}

test "a wedding of 118 is closed up, and its names still have room" {
  set_time_limit(120s)
  expect check_party(wedding_of(118, each(1, 2), has_surnames: each(false, true)), 0).is_crowded
}

test "a crowd of discs that all pull on each other still ends up clear" {
  set_time_limit(120s)
  var party = Party()
  for guest in 0..200 { _ = party.invite(guest.zero_pad(3)) }
  for guest in 0..200 {
    party.befriend(guest.zero_pad(3), (guest * 37 % 200).zero_pad(3))
  }

  clusters = List.filled_by(25, circle => Cluster {
    members: List.filled_by(8, position => 8 * circle + position),
    circle,
    fate: :stays,
  })

  web = Web(party, party.names())
  check_is_clear(lay_out_web(web, party.names(), clusters, canvas), web, clusters)
}
