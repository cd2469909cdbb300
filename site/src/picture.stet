// The picture of the party.
import ./findings
import ./hues { hue_of }
import ./scene
import ./tables { table_round }
import ./web { Guest }

pub view Picture() {
  <svg
    class="picture"
    viewBox="0 0 {scene.canvas.width} {scene.canvas.height}"
    role="group"
    aria-label="The guests and their friendships"
  >
    <Tables/>
    <Links/>
    for guest, name in findings.found.names key name { <GuestDot guest={guest} name={name}/> }
  </svg>
}

view Tables() {
  for position, cluster in findings.shown_clusters key position {
    table = table_round(cluster.members.map(guest => scene.places[guest]), scene.seating.scale)
    <circle
      class="round-table"
      cx={table.center.x}
      cy={table.center.y}
      r={table.radius}
      style.--hue={hue_of(cluster.circle)}
    />
  }
}

view Links() {
  live links = findings.found.web.links()

  <g class="links">
    for position, link in @links key position {
      <path
        class="friendship"
        class.crossing={not findings.shown_circles.holds(link)}
        d="M{scene.places[link.a].svg()} L{scene.places[link.b].svg()}"
        style.--hue={hue_of(findings.shown_circles.group_of[link.a])}
      />
    }
  </g>
}

view GuestDot(guest: Guest, name: Str) {
  live is_indispensable = findings.found.indispensable.has(guest)
  live radius = min(4.0 + 1.7 * F64(findings.found.web.friends[guest].size).sqrt(), 11.0)

  <g
    class="guest"
    class.indispensable={@is_indispensable}
    class.bridge={findings.bridges.has(guest)}
    transform="translate({scene.places[guest].svg()}) scale({scene.seating.scale})"
    style.--hue={hue_of(findings.shown_circles.group_of[guest])}
    aria-label={name}
  >
    if @is_indispensable { <circle class="halo" r={@radius + 12.0}/> }
    <circle class="rim" r={@radius + 3.5}/>
    <circle class="dot" r={@radius}/>
    <text y="23" text-anchor="middle">{name}</text>
  </g>
}
