// The friendships in the picture, and the chain that's lit along them.
import ./findings
import ./pointing
import ./scene
import ./web { Guest, Link }

pub view Links() {
  live links = findings.found.web.links()

  <g class="links" stroke-width={1.3 * scene.layout.scale} class.faded={pointing.ends.size == 2}>
    for position, link in @links key position {
      <path
        class="friendship"
        class.crossing={not findings.shown_circles.holds(link)}
        class.lit={pointing.ends is [one] and link.touches(one)}
        class.severed={findings.is_severed(link)}
        d={scene.curve_between(link.a, link.b).svg()}
        style.--hue={scene.hue_of(findings.shown_circles.group_of[link.a])}
      />
    }
  </g>
}

// The key starts the lights over for each new chain.
pub view LitChain() {
  <g class="lit-chain" key={pointing.chain.map(guest => "{guest}").join(" ")}>
    for step in 1..pointing.chain.size {
      <path
        class="step"
        d={path_between(pointing.chain[step - 1], pointing.chain[step])}
        pathLength="1"
        style.animation-delay="{(step - 1) * 70}ms"
      />
    }
  </g>
}

// The link that the replay is about to cut.
pub view Snip(link: Link) {
  <path class="snip" d={path_between(link.a, link.b)}/>
}

fn path_between(from: Guest, to: Guest) -> Text {
  if scene.shape is :grid {
    scene.as_grid.step_svg(from, to)
  } else {
    scene.curve_between(from, to).svg()
  }
}
