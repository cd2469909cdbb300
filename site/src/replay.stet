// The controls for stopping the cutting sooner or later, and for watching it happen.
import icons { Icon }
import ./circles { Cut }
import ./findings
import ./pointing

live stages = findings.found.cutting.stages

pub view CircleSlider() {
  live count = findings.shown_circles.count().with_noun("circle", "circles")

  <div class="slider">
    <input
      type="range"
      aria-label="Number of circles"
      aria-valuetext={@count}
      min="0"
      max={@stages.size - 1}
      disabled={@stages.size == 1}
      value={findings.shown_stage}
      on.input={findings.show_stage(value)}
    />
    <span class="count">{@count}</span>
    if findings.shown_stage == findings.best_stage {
      <small>"best fit"</small>
    } else {
      <button class="link" on.click={findings.show_best()}>"Reset"</button>
    }
  </div>
}

pub view ReplayButton() {
  <button
    disabled={findings.cuts_needed == 0}
    on.click={
      if findings.is_replaying {
        findings.show_best()
      } else {
        pointing.clear()
        findings.start_replay()
      }
    }
  >
    <Icon name={icons.scissors}/>
    if findings.is_replaying { "Skip to the end" } else { "Watch the cuts" }
  </button>
}

pub view CutBanner(cut: Cut) {
  (a, b) = (findings.found.names[cut.link.a], findings.found.names[cut.link.b])
  about = if cut.routes.is_near(cut.routes.round(), 0.001) { "" } else { "about " }
  routes = cut.routes.round().to_int_clamped().with_noun("shortest route", "shortest routes")

  <p role="status">
    "Cut {findings.cuts_made + 1} of {findings.cuts_needed}: {a}–{b} carries {about}{routes}."
  </p>
}
