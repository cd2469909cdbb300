// The friendships in the picture, and the chain that's lit along them.
import ./findings
import ./hues { hue_of }
import ./pointing
import ./scene

pub view Links() {
  live links = findings.found.web.links()

  <g class="links" class.faded={pointing.ends.size == 2}>
    for position, link in @links key position {
      <path
        class="friendship"
        class.crossing={not findings.shown_circles.holds(link)}
        class.lit={pointing.ends is [one] and link.touches(one)}
        class.severed={link.touches(findings.lifted)}
        d={scene.curve_between(link.a, link.b).svg()}
        style.--hue={hue_of(findings.shown_circles.group_of[link.a])}
      />
    }
  </g>
}

// The key starts the lights over for each new chain.
pub view LitChain() {
  <g class="lit-chain" key={pointing.chain.map(guest => "{guest}").join(" ")}>
    for step in 1..pointing.chain.size {
      (from, to) = (pointing.chain[step - 1], pointing.chain[step])
      <path
        class="step"
        d={
          if scene.shape is :grid {
            scene.as_grid.step_svg(from, to)
          } else {
            scene.curve_between(from, to).svg()
          }
        }
        pathLength="1"
        style.animation-delay="{(step - 1) * 70}ms"
      />
    }
  </g>
}
