// Lifting a guest out, and what's said about those they leave behind.
import icons { Icon }
import ./findings
import ./gathering { Absence }
import ./name_tag { NameTags }
import ./web { Guest }
import ./wording { describe_absence }

pub view LiftButton(guest: Guest) {
  live name = findings.found.names[guest]
  live is_lifted = findings.lifted == guest

  <button
    class="small"
    class.primary={@is_lifted}
    aria-label={if @is_lifted { "Put back {@name}" } else { "Lift out {@name}" }}
    on.click={
      if @is_lifted { findings.put_back() } else { findings.lift(@name) }
      // On a phone, the picture is above this button and out of sight.
      Window.scroll_into_view("stage")
    }
  >
    <Icon name={if @is_lifted { icons.arrow_down_to_line } else { icons.arrow_up_from_line }}/>
    if @is_lifted { "Put back" } else { "Lift out" }
  </button>
}

// This draws nothing unless the guest is the one who's lifted out.
pub view DriftingGroups(guest: Guest) {
  absence = findings.absence else return

  if absence.guest != guest { return }
  for position, members in absence.drifting key position {
    <div class="drifting">
      <strong>"{members.size.with_noun("guest drifts", "guests drift")} away"</strong>
      <NameTags guests={members}/>
      <p>
        "To keep them close, introduce {friend_among(members, absence)} to {friend_among(absence.staying, absence)}."
      </p>
    </div>
  }
}

// Each group has a friend of the absent guest in it, and those friends have that much in common.
fn friend_among(members: [Guest], absence: Absence) -> Text {
  friend = members.first_where(member => findings.found.web.knows(absence.guest, member))
  findings.found.names[friend else never]
}

pub view AbsenceBanner(absence: Absence) {
  <p role="status">{describe_absence(findings.found.names[absence.guest], absence)}</p>
  <button class="small" on.click={findings.put_back()}>"Put back"</button>
}
