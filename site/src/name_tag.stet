import ./findings
import ./pointing
import ./scene
import ./web { Guest }

// A guest's name, in the color of their circle. It opens their card.
pub view NameTag(guest: Guest) {
  live name = findings.found.names[guest]

  <button
    class="name-tag"
    style.--hue={scene.hue_of(findings.shown_circles.group_of[guest])}
    on.click={
      pointing.open_card(@name)
      Window.focus("guest-card")
    }
  >
    {@name}
  </button>
}

pub view NameTags(guests: [Guest]) {
  <div class="name-tags">
    for guest in guests { <NameTag guest={guest}/> }
  </div>
}
