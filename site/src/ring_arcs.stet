// The colored arcs behind the guests in the ring.
import ./clusters { Cluster }
import ./findings
import ./labels { letter_width }
import ./point { full_turn, polar }
import ./scene

pub view RingArc(number: Size, cluster: Cluster) {
  ring = scene.as_ring
  first = ring.angles[cluster.members[0]] else return
  last = ring.angles[cluster.members[cluster.members.size - 1]] else return
  long_way = if last - first > full_turn / 2.0 { 1 } else { 0 }
  title = findings.caption_of(cluster)
  has_room =
    (last - first + 0.15) * ring.title_radius > F64(title.char_count()) * letter_width * ring.scale

  <g transform="translate({ring.center.svg()})" style.--hue={scene.hue_of(cluster.circle)}>
    <path
      class="arc"
      class.adrift={cluster.fate is :drifts(_)}
      d="M{polar(ring.radius, first).svg()} A{ring.radius} {ring.radius} 0 {long_way} 1 {polar(ring.radius, last).svg()} l0 0"
      stroke-width={28.0 * ring.scale}
    />
    if has_room {
      <ArcTitle number={number} title={title} angle={(first + last) / 2.0}/>
    }
  </g>
}

// The title follows half a circle, which runs the other way at the bottom to keep the text upright.
view ArcTitle(number: Size, title: Str, angle: F64) {
  radius = scene.as_ring.title_radius
  (start, sweep) = if angle.sin() > 0.0 { (radius, 0) } else { (-radius, 1) }

  <g transform="rotate({angle.to_degrees()})">
    <path id="arc-{number}" d="M0 {start} A1 1 0 0 {sweep} 0 {-start}"/>
    <text
      class="circle-title"
      font-size={17.0 * scene.as_ring.scale}
      text-anchor="middle"
      dominant-baseline="central"
    >
      <textPath href="#arc-{number}" startOffset="50%">{title}</textPath>
    </text>
  </g>
}
