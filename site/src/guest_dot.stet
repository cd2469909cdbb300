// One guest in the picture.
import ./clusters { fate_of }
import ./findings
import ./footprints { dot_radius }
import ./labels { Label, line_height, shortened, stacked }
import ./pointing
import ./scene
import ./web { Guest }

pub view GuestDot(guest: Guest, name: Str) {
  live is_indispensable = findings.indispensable.has(guest)
  live is_glowing = findings.glowing.has(guest)
  live is_lit = pointing.ends.has(guest) or pointing.chain.has(guest)
  live radius = if scene.shape is :grid {
    3.5
  } else {
    dot_radius(findings.found.web.friends[guest].size)
  }

  // In a large party's web the names are tiny, so those that are lit are enlarged.
  live boost = if @is_lit and scene.shape is :web {
    (0.9 / scene.layout.scale).clamp(1.0, 1.6)
  } else {
    1.0
  }

  <g
    class="guest"
    role="presentation"
    class.indispensable={@is_indispensable}
    class.glowing={@is_glowing}
    class.bridge={findings.bridges.has(guest)}
    class.lifted={findings.lifted == guest}
    class.adrift={fate_of(guest, findings.absence) is :drifts(_)}
    class.lit={@is_lit}
    class.faded={pointing.ends.size == 2 and not @is_lit}
    transform="translate({scene.places[guest].svg()}) scale({@boost * scene.layout.scale})"
    style.--hue={scene.hue_of(findings.shown_circles.group_of[guest])}
    data-name={name}
    on.pointerenter={if not event.touch { pointing.hover(:guest(name)) }}
    on.pointerleave={pointing.leave()}
    on.click={
      pointing.choose(name)
      pointing.open_card(name)
    }
  >
    if @is_glowing {
      <circle class="halo" r={4.0 * @radius + 4.0} fill="url(#glow)"/>
    }
    <circle class="reach" r={@radius + if scene.shape is :web { 10.0 } else { 5.0 }}/>
    <circle class="rim" r={@radius + 3.5}/>
    <circle class="dot" r={@radius}/>
    if @is_indispensable and not @is_glowing {
      <circle class="pip" cx={0.8 * @radius} cy={-0.8 * @radius} r="3.8"/>
    }
    <Name name={name} label={scene.label_for(guest)}/>
  </g>
}

view Name(name: Str, label: Label) {
  live lines: List<Text> = if label.anchor is :middle { stacked(name) } else { [shortened(name)] }

  <text
    transform="rotate({label.degrees}) translate({label.offset.svg()})"
    text-anchor={label.anchor.name}
  >
    if @lines is [first, second] {
      <tspan x="0" y={-line_height / 2.0}>"{first} "</tspan>
      <tspan x="0" dy={line_height}>{second}</tspan>
    } else {
      "{@lines[0]}"
    }
  </text>
}
