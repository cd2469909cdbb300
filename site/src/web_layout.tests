import ./clusters { clusters_of }
import ./gathering { Gathering }
import ./party { Party }

const canvas = Canvas { width: 1000.0, height: 600.0 }

type OneOfMany = Size where it < 24

fn check_is_clear(layout: Layout, clusters: [Cluster]) {
  for b, place in layout.places {
    expect 0.0 < place.x < canvas.width and 0.0 < place.y < canvas.height
    expect layout.places[..b].all(
      other => other.distance_to(place) > 0.9 * elbow_room * layout.scale
    )
  }

  // Nobody appears to sit at a table that isn't their own.
  for cluster in clusters {
    table = disc_round(cluster.members.map(guest => layout.places[guest]), layout.scale)
    for guest, place in layout.places {
      expect (place.distance_to(table.center) < table.radius) == cluster.members.has(guest)
    }
  }
}

test "everyone has room, at their own table" (
  pairs: List<(OneOfMany, OneOfMany)>,
  lifted: OneOfMany,
) {
  set_time_limit(120s)
  var party = Party()
  for guest in 0..24 { _ = party.invite("{guest}") }
  for (a, b) in pairs { party.befriend("{a}", "{b}") }
  gathering = Gathering.of(party)
  circles = gathering.cutting.stages[gathering.cutting.best_stage()].circles

  together = clusters_of(circles, none)
  before = lay_out_web(gathering.web, together, canvas)
  check_is_clear(before, together)

  apart = clusters_of(circles, gathering.absence_of(lifted))
  check_is_clear(lay_out_web(gathering.web, apart, canvas, before: before), apart)
}

test "a crowd of tables that all pull on each other still ends up clear" {
  set_time_limit(120s)
  var party = Party()
  for guest in 0..200 { _ = party.invite(guest.zero_pad(3)) }
  for guest in 0..200 {
    party.befriend(guest.zero_pad(3), (guest * 37 % 200).zero_pad(3))
  }

  clusters = List.filled_by(25, circle => Cluster {
    members: List.filled_by(8, seat => 8 * circle + seat),
    circle,
    fate: :stays,
  })

  check_is_clear(lay_out_web(Web(party, party.names()), clusters, canvas), clusters)
}
