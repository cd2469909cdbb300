// One household in the plan. Its names light chains, as they do in the picture.
import icons { Icon }
import ./carrying
import ./chart { Household }
import ./findings
import ./move_dialog
import ./pointing
import ./scene
import ./wording { listed }

pub view HouseholdRow(household: Household) {
  <li
    class="household"
    class.pinned={household.is_pinned}
    class.stranded={household.is_stranded}
    class.held={carrying.held == household}
    on.pointerdown={carrying.drag.begin(household, event.handle)}
  >
    <div class="members">
      for name in household.members { <Member name={name}/> }
      if household.is_stranded { <small>"stranded"</small> }
    </div>
    <button
      id={move_dialog.button_id(household.head())}
      class="ghost icon handle"
      aria-label="Move {listed(household.members)}{if household.is_pinned { ", pinned" } else { "" }}"
      aria-haspopup="dialog"
      data-tip={
        if household.is_pinned { "Pinned. Move, swap or unpin" } else { "Move, swap or pin" }
      }
      on.click={move_dialog.open_for(household.head())}
    >
      <Icon name={if household.is_pinned { icons.pin } else { icons.move }}/>
    </button>
  </li>
}

view Member(name: Str) {
  // A newcomer has no circle until the circles have been found.
  live guest = findings.found.find(name)
  live step = if @guest is some(known) { pointing.chain.find(known) } else { none }
  live is_lit = @step is not none or (@guest is some(known) and pointing.ends.has(known))

  <span
    class="member"
    role="presentation"
    class.lit={@is_lit}
    style.--hue={@guest.map(known => scene.hue_of(findings.shown_circles.group_of[known]))}
    data-step={@step.map(position => position + 1)}
    data-name={name}
    on.pointerenter={if not event.touch { pointing.hover(:guest(name)) }}
    on.pointerleave={pointing.leave()}
    on.click={
      pointing.choose(name)
      pointing.open_card(name)
    }
  >
    {name}
  </span>
}
