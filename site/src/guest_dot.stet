// One guest in the picture.
import ./clusters { fate_of }
import ./findings
import ./hues { hue_of }
import ./pointing
import ./scene
import ./web { Guest }

pub view GuestDot(guest: Guest, name: Str) {
  live is_indispensable = findings.found.indispensable.has(guest)
  live is_lit = pointing.ends.has(guest) or pointing.chain.has(guest)
  live radius = min(4.0 + 1.7 * F64(findings.found.web.friends[guest].size).sqrt(), 10.0)

  <g
    class="guest"
    class.indispensable={@is_indispensable}
    class.bridge={findings.bridges.has(guest)}
    class.lifted={findings.lifted == guest}
    class.adrift={fate_of(guest, findings.absence) is :drifts(_)}
    class.lit={@is_lit}
    class.faded={pointing.ends.size == 2 and not @is_lit}
    transform="translate({scene.places[guest].svg()}) scale({scene.seating.scale})"
    style.--hue={hue_of(findings.shown_circles.group_of[guest])}
    data-name={name}
    on.pointerenter={if not event.touch { pointing.hover(name) }}
    on.pointerleave={pointing.leave()}
    on.click={pointing.choose(name)}
  >
    if @is_indispensable {
      <circle class="halo" r={@radius + 24.0} fill="url(#glow)"/>
    }
    <circle class="reach" r="16"/>
    <circle class="rim" r={@radius + 3.5}/>
    <circle class="dot" r={@radius}/>
    <text y={if scene.named_above.has(guest) { -22 } else { 22 }} text-anchor="middle">
      {name}
    </text>
  </g>
}
