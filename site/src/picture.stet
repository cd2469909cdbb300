// The picture of the party.
import ./clusters { Cluster }
import ./findings
import ./hues { hue_of }
import ./scene
import ./tables { table_round }
import ./web { Guest }

pub view Picture() {
  <svg
    class="picture"
    viewBox="0 0 {scene.canvas.width} {scene.canvas.height}"
    role="group"
    aria-label="The guests and their friendships"
  >
    <Tables/>
    <Links/>
    for guest, name in findings.found.names key name { <GuestDot guest={guest} name={name}/> }
  </svg>
}

view Tables() {
  for position, cluster in findings.shown_clusters key position {
    <RoundTable number={position} cluster={cluster}/>
  }
}

view RoundTable(number: Size, cluster: Cluster) {
  live title = findings.found.title_of(findings.shown_circles.groups[cluster.circle])
  live disc = table_round(cluster.members.map(guest => scene.places[guest]), scene.seating.scale)
  live title_radius = @disc.radius + 6.0 * scene.seating.scale

  <g transform="translate({@disc.center.svg()})" style.--hue={hue_of(cluster.circle)}>
    <circle class="round-table" r={@disc.radius}/>
    if cluster.members.size > 1 {
      <path id="rim-{number}" d="M{-@title_radius} 0 A1 1 0 0 1 {@title_radius} 0" fill="none"/>
      <text class="circle-title" font-size={17.0 * scene.seating.scale} text-anchor="middle">
        <textPath href="#rim-{number}" startOffset="50%">{@title}</textPath>
      </text>
    }
  </g>
}

view Links() {
  live links = findings.found.web.links()

  <g class="links">
    for position, link in @links key position {
      <path
        class="friendship"
        class.crossing={not findings.shown_circles.holds(link)}
        d={scene.curve_between(link.a, link.b).svg()}
        style.--hue={hue_of(findings.shown_circles.group_of[link.a])}
      />
    }
  </g>
}

view GuestDot(guest: Guest, name: Str) {
  live is_indispensable = findings.found.indispensable.has(guest)
  live radius = min(4.0 + 1.7 * F64(findings.found.web.friends[guest].size).sqrt(), 11.0)

  <g
    class="guest"
    class.indispensable={@is_indispensable}
    class.bridge={findings.bridges.has(guest)}
    transform="translate({scene.places[guest].svg()}) scale({scene.seating.scale})"
    style.--hue={hue_of(findings.shown_circles.group_of[guest])}
    aria-label={name}
  >
    if @is_indispensable { <circle class="halo" r={@radius + 12.0}/> }
    <circle class="rim" r={@radius + 3.5}/>
    <circle class="dot" r={@radius}/>
    <text y={if scene.named_above.has(guest) { -22 } else { 22 }} text-anchor="middle">
      {name}
    </text>
  </g>
}
