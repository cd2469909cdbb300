// The controls above the picture.
import icons { Icon }
import ./replay { CircleSlider, ReplayButton }
import ./scene { Shape }

pub view Toolbar() {
  <div class="toolbar">
    <div class="segmented" role="group" aria-label="Shape">
      for shape in Shape.all {
        <button aria-pressed={scene.shape == shape} on.click={scene.fold_into(shape)}>
          match shape {
            :web => { <Icon name={icons.waypoints}/> "Web" }
            :ring => { <Icon name={icons.circle_dashed}/> "Ring" }
            :grid => { <Icon name={icons.grid_3x3}/> "Grid" }
          }
        </button>
      }
    </div>
    <CircleSlider/>
    <ReplayButton/>
  </div>
}
