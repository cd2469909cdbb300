// The panel's lists of who holds the party together, and of who's in which circle.
import ./findings
import ./lifting { DriftingGroups, LiftButton }
import ./name_tag { NameTag, NameTags }
import ./web { Guest }
import ./wording { briefly_listed }

pub view Overview() {
  if findings.found.names.is_empty() { return }
  <Indispensable/>
  if not findings.bridges.is_empty() { <Bridges/> }
  <Circles/>
}

view Indispensable() {
  live major = findings.keeping_in_touch.filter(((guest, _)) => findings.glowing.has(guest))
  live minor = findings.indispensable.filter(guest => not findings.glowing.has(guest))

  <section id="indispensable">
    <h2><span class="mark gold"></span>"Indispensable"</h2>
    <p>
      if findings.is_working {
        "One moment…"
      } else if findings.indispensable.is_empty() {
        "Nobody. No one guest’s absence would part any others."
      } else {
        "Lose one, and some guests can’t reach the rest."
      }
    </p>
    <ul>
      for (guest, cut_off) in @major key guest {
        <KeyGuest guest={guest} note="keeps {cut_off} guests in touch"/>
      }
    </ul>
    if not @minor.is_empty() {
      <details>
        <summary>
          <span class="mark pip"></span>
          "{@minor.size.with_noun("guest keeps", "guests each keep")} just one in touch"
        </summary>
        <ul>
          for guest in @minor { <KeyGuest guest={guest} note="keeps 1 guest in touch"/> }
        </ul>
      </details>
    }
  </section>
}

view Bridges() {
  <section id="bridges">
    <h2><span class="mark"></span>"Bridges"</h2>
    <p>"Of the others, these carry the most routes between circles."</p>
    <ul>
      for guest in findings.bridges {
        <KeyGuest guest={guest} note="knows {briefly_listed(friends_elsewhere(guest))}"/>
      }
    </ul>
  </section>
}

fn friends_elsewhere(guest: Guest) -> List<Text> {
  circle_of = findings.shown_circles.group_of
  findings.found.names_of(
    findings.found.web.friends[guest].filter(friend => circle_of[friend] != circle_of[guest])
  )
}

view KeyGuest(guest: Guest, note: Str) {
  <li class="key-guest">
    <div class="who"><NameTag guest={guest}/><small>{note}</small></div>
    <LiftButton guest={guest}/>
    <DriftingGroups guest={guest}/>
  </li>
}

view Circles() {
  live largest_first =
    findings.shown_circles.largest_first().map(circle => findings.shown_circles.groups[circle])
  live alone = @largest_first.filter(members => members.size == 1).map(members => members[0])

  <section id="circles">
    <h2>"Circles of friends"</h2>
    for members in @largest_first key members[0] {
      if members.size == 1 { continue }
      <div class="circle">
        <h3>{findings.found.title_of(members)} <small>" · {members.size}"</small></h3>
        <NameTags guests={members}/>
      </div>
    }
    if not @alone.is_empty() {
      <div class="circle"><h3>"Each in a circle of one"</h3><NameTags guests={@alone}/></div>
    }
  </section>
}
