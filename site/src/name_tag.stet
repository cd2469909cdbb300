import ./findings
import ./hues { hue_of }
import ./web { Guest }

// A guest's name, in the color of their circle.
pub view NameTag(guest: Guest) {
  <span class="name-tag" style.--hue={hue_of(findings.shown_circles.group_of[guest])}>
    {findings.found.names[guest]}
  </span>
}

pub view NameTags(guests: [Guest]) {
  <div class="name-tags">
    for guest in guests { <NameTag guest={guest}/> }
  </div>
}
