// The picture of the party. It's for the pointer, and the keyboard does the same things with the
// pickers below it and the names in the panel.
import ./clusters { Cluster }
import ./findings
import ./grid_squares { GridBlock, GridSquares }
import ./guest_dot { GuestDot }
import ./links { Links, LitChain, Snip }
import ./loners { knows_nobody }
import ./ring_arcs { RingArc }
import ./scene

pub view Picture() {
  <svg
    class="picture"
    viewBox="0 0 {scene.canvas.width} {scene.canvas.height}"
    role="img"
    aria-label="The guests and their friendships"
  >
    <radialGradient id="glow">
      <stop offset="25%" stop-color="#ffd479" stop-opacity="0.75"/>
      <stop offset="55%" stop-color="#ffd479" stop-opacity="0.25"/>
      <stop offset="100%" stop-color="#ffd479" stop-opacity="0"/>
    </radialGradient>
    <Backdrops/>
    if scene.shape is not :grid { <Links/> }
    <LitChain/>
    if findings.next_cut is some(cut) { <Snip link={cut.link}/> }
    for guest, name in findings.found.names key name { <GuestDot guest={guest} name={name}/> }
  </svg>
}

// The key fades the backdrops in afresh for each shape.
view Backdrops() {
  <g class="backdrops" key={scene.shape.name}>
    for position, cluster in findings.shown_clusters key position {
      if cluster.fate is :lifted { continue }
      match scene.shape {
        :web if knows_nobody(cluster, findings.found.web) => {}
        :web => <CircleDisc number={position} cluster={cluster}/>
        :ring => <RingArc number={position} cluster={cluster}/>
        :grid => <GridBlock cluster={cluster}/>
      }
    }
    if scene.shape is :grid { <GridSquares/> }
    if scene.shape is :web and scene.as_web.caption is some(place) {
      <text class="loners" transform="translate({place.svg()}) scale({scene.layout.scale})" y="12">
        "Know nobody yet:"
      </text>
    }
  </g>
}

view CircleDisc(number: Size, cluster: Cluster) {
  live title = findings.caption_of(cluster)
  live disc = scene.as_web.disc_in_flight(number, cluster.members, scene.places)
  live title_radius = @disc.radius + 6.0 * scene.layout.scale

  // A long title is shrunk until it fits over the top of its disc.
  live title_size = min(17.0 * scene.layout.scale, 5.0 * @title_radius / F64(@title.char_count()))

  <g transform="translate({@disc.center.svg()})" style.--hue={scene.hue_of(cluster.circle)}>
    <circle class="circle-disc" class.adrift={cluster.fate is :drifts(_)} r={@disc.radius}/>
    if not @title.is_empty() {
      <path id="rim-{number}" d="M{-@title_radius} 0 A1 1 0 0 1 {@title_radius} 0" fill="none"/>
      <text class="circle-title" font-size={@title_size} text-anchor="middle">
        <textPath href="#rim-{number}" startOffset="50%">{@title}</textPath>
      </text>
    }
  </g>
}
