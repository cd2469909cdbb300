import ./clusters { clusters_of }
import ./gathering { Gathering }
import ./helpers/weddings { wedding_of }
import ./packing { Canvas }
import ./sample { sample_party }
import ./web_layout { lay_out_web }

expect palette.all(hue => not (50 < hue < 125))

fn check_differ(hues: [Int], clusters: [Cluster], as_web: WebLayout) {
  for b, later in as_web.discs {
    for a, earlier in as_web.discs[..b] {
      reach = earlier.radius + later.radius + 30.0 * as_web.layout.scale
      if earlier.center.distance_to(later.center) < reach or a == b - 1 {
        apart = (hues[clusters[a].circle] - hues[clusters[b].circle]).abs()
        expect 50 <= apart <= 310
      }
    }
  }
}

test "neighboring circles differ in color, at the best fit and a stage either side" {
  set_time_limit(120s)
  seed = each(0..8)
  gathering = Gathering.of(if seed == 0 { sample_party() } else { wedding_of(118, seed) })
  (web, names, best) = (gathering.web, gathering.names, gathering.cutting.best_stage())
  canvas = Canvas { width: 1040.0, height: 680.0 }

  circles = gathering.cutting.stages[best].circles
  clusters = clusters_of(circles, none)
  layout = lay_out_web(web, names, clusters, canvas)
  usual = hues_for(circles.count(), clusters, layout)
  check_differ(usual, clusters, layout)
  expect Set.of(usual).size == usual.size

  for stage in [best - 1, best + 1] {
    shown = clusters_of(gathering.cutting.stages[stage].circles, none)
    moved = lay_out_web(web, names, shown, canvas, before: layout)
    check_differ(hues_for(shown.size, shown, moved, usual: usual), shown, moved)
  }
}
