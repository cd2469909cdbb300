// The controls above the picture.
import icons { Icon }
import ./findings
import ./guest_list
import ./plan_tools { PlanTools }
import ./replay { CircleSlider, ReplayButton }
import ./scene { Shape }

pub view Toolbar() {
  <div class="toolbar">
    <div class="segmented" role="group" aria-label="View">
      for shape in Shape.all {
        <button
          aria-pressed={scene.shape == shape and not scene.shows_plan}
          on.click={scene.fold_into(shape)}
        >
          match shape {
            :web => { <Icon name={icons.waypoints}/> "Web" }
            :ring => { <Icon name={icons.circle_dashed}/> "Ring" }
            :grid => { <Icon name={icons.grid_3x3}/> "Grid" }
          }
        </button>
      }
      <button aria-pressed={scene.shows_plan} on.click={scene.show_plan()}>
        <Icon name={icons.utensils}/>"Tables"
      </button>
    </div>
    if not scene.shows_plan {
      if not findings.found.names.is_empty() { <CircleSlider/> }
      <ReplayButton/>
    } else if guest_list.party.guest_count() > 0 {
      <PlanTools/>
    }
  </div>
}
