// The grid, which has a square wherever a row's guest knows a column's.
import ./clusters { Cluster }
import ./findings
import ./labels { shortened }
import ./point { Point }
import ./pointing { Pair }
import ./scene
import ./web { Guest, Link }

live board = scene.as_grid
live side = @board.width_of(@board.order.size)

pub view GridBlock(cluster: Cluster) {
  corner = @board.corner_of(cluster.members[0], cluster.members[0])
  width = @board.width_of(cluster.members.size)

  <g style.--hue={scene.hue_of(cluster.circle)}>
    <rect
      class="block"
      class.adrift={cluster.fate is :drifts(_)}
      x={corner.x}
      y={corner.y}
      width={width}
      height={width}
      rx="3"
    />
    // An upright canvas has no room beside the grid.
    if scene.canvas.is_wide() {
      <text
        class="circle-title"
        x={@board.corner.x + @side + 12.0}
        y={corner.y + width / 2.0}
        font-size={min(17.0, width)}
      >
        {findings.caption_of(cluster)}
      </text>
    }
  </g>
}

pub view GridSquares() {
  for position, guest in pointing.ends key position {
    corner = @board.corner_of(guest, guest)
    if position == 0 {
      <rect class="beam" x={@board.corner.x} y={corner.y} width={@side} height={@board.square}/>
    } else {
      <rect class="beam" x={corner.x} y={@board.corner.y} width={@board.square} height={@side}/>
    }
  }
  for guest, friends in findings.found.web.friends key guest {
    <Heading guest={guest}/>
    for friend in friends { <Square link={Link { a: guest, b: friend }}/> }
  }
  <rect
    class="surface"
    role="presentation"
    x={@board.corner.x}
    y={@board.corner.y}
    width={@side}
    height={@side}
    on.pointermove={
      if not event.touch and pair_under(event) is some(both) { pointing.hover(:square(both)) }
    }
    on.pointerleave={pointing.leave()}
    on.click={if pair_under(event) is some(both) { pointing.choose_pair(both) }}
  />
}

fn pair_under(pointer: PointerEvent) -> Pair? {
  row = try @board.guest_at(pointer.y / pointer.height)
  column = try @board.guest_at(pointer.x / pointer.width)
  Pair { from: findings.found.names[row], to: findings.found.names[column] }
}

// A guest's name above their column, and their own place on the diagonal.
view Heading(guest: Guest) {
  own = @board.middle_of(guest, guest)
  top = Point { x: own.x, y: @board.corner.y - 6.0 }
  is_lit = pointing.ends.has(guest) or pointing.chain.has(guest)

  <text
    class="heading"
    class.lit={is_lit}
    transform="translate({top.svg()}) rotate(-90)"
    font-size={14.0 * @board.scale}
  >
    {shortened(findings.found.names[guest])}
  </text>
  <circle
    class="own"
    class.lit={is_lit}
    cx={own.x}
    cy={own.y}
    r={@board.square * if is_lit { 0.3 } else { 0.1 }}
  />
}

view Square(link: Link) {
  corner = @board.corner_of(link.a, link.b)

  <rect
    class="square"
    class.crossing={not findings.shown_circles.holds(link)}
    class.severed={findings.is_severed(link)}
    style.--hue={scene.hue_of(findings.shown_circles.group_of[link.a])}
    transform="translate({corner.svg()}) scale({@board.square})"
    x="0.08"
    y="0.08"
    width="0.84"
    height="0.84"
    rx="0.2"
  />
}
