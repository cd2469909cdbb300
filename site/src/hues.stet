// Gives each circle a color that's unlike those of its neighbors.
import ./clusters { Cluster }
import ./web_layout { WebLayout }

// Yellow is left out, since it's kept for the indispensable guests and the chain.
const palette: List<Int> =
  List.filled_by(29, step => (355 + 10 * step + if step > 5 { 70 } else { 0 }) % 360)

// Hues that are closer than this, in degrees, look alike.
const unlike = 50

fn degrees_between(a: Int, b: Int) -> Int { min((a - b).floor_mod(360), (b - a).floor_mod(360)) }

// For each circle, those that are beside it in the web, or next to it in the ring and the grid.
fn neighbors_of(circles: Size, clusters: [Cluster], as_web: WebLayout) -> List<Set<Size>> {
  var neighbors = List.filled(circles, Set<Size>())
  scale = as_web.layout.scale
  for b, later in as_web.discs {
    for a, earlier in as_web.discs[..b] {
      gap = earlier.center.distance_to(later.center) - earlier.radius - later.radius
      is_beside = gap < min(min(earlier.radius, later.radius), 130.0 * scale) + 10.0 * scale
      is_next = a == b - 1 or (a == 0 and b == clusters.size - 1)
      (one, other) = (clusters[a].circle, clusters[b].circle)
      if one != other and (is_beside or is_next) {
        neighbors[one].add(other)
        neighbors[other].add(one)
      }
    }
  }

  neighbors
}

// A circle keeps its `usual` hue unless that's like a neighbor's, so that the eye can follow it.
pub fn hues_for(
  circles: Size,
  clusters: [Cluster],
  as_web: WebLayout,
  usual: [Int] = [],
) -> List<Int> {
  neighbors = neighbors_of(circles, clusters, as_web)
  var hues = List.filled_by(circles, circle => usual.get(circle))
  for _ in 0..6 {
    for circle in 0..circles {
      nearby = neighbors[circle].filter_map(other => hues[other])
      if circle < usual.size
          and hues[circle] is some(own)
          and nearby.all(hue => degrees_between(hue, own) >= unlike) {
        continue
      }

      hues[circle] = none
      in_use = Set.of(hues.filter_map(hue => hue)).keys()
      hues[circle] = palette.min_by(
        hue => (
          nearby.sum(other => max(unlike - degrees_between(hue, other), 0)),
          in_use.has(hue),
          30 * likeness(hue, nearby) + likeness(hue, in_use),
        )
      )
    }
  }

  hues.map(hue => hue else never)
}

fn likeness(hue: Int, others: [Int]) -> Int {
  others.sum(other => max(100 - degrees_between(hue, other), 0).pow(2))
}
