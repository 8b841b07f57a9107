// Says whether the cam will work, and if not, where and why.
import icons { Icon }
import ./cam { largest_base }
import ./checks { Finding }
import ./crank
import ./results
import ./sizing
import ./wording
import ./workshop

pub view Report() {
  <section class="panel" aria-labelledby="report-title">
    <header><h2 id="report-title">"Will it work?"</h2></header>
    <Verdict/>
    if results.obstacle is some(obstacle) and obstacle.index != workshop.selected {
      <p class="alert danger" role="status">{wording.no_template(obstacle, workshop.design)}</p>
    }
    <ul>
      for finding in results.findings { <Row finding={finding}/> }
    </ul>
  </section>
}

view Verdict() {
  live works = sizing.runs_smoothly(results.offer, results.findings)

  <div class="verdict" class.bad={not @works}>
    <p role="status">
      <strong>
        match results.offer {
          :refused(_) if results.obstacle is some(first) and first.index == workshop.selected => {
            {wording.no_template(first, workshop.design)}
          }
          :refused(reason) => "This cam can't be cut, since {wording.refusal(reason)}."
          :offered(_) if @works => "It runs smoothly."
          :offered(_) => "It won't run smoothly."
        }
      </strong>
      if results.suggestion is some(base) {
        <span>"The smallest base radius that works is {base} mm."</span>
      } else {
        <span>
          "No base radius up to {largest_base} mm works. Make the marked parts lower, or spread them over more of the turn."
        </span>
      }
    </p>
    if results.suggestion is some(base) and base != workshop.plan.base {
      <button on.click={take_suggestion()}>"Use {base} mm"</button>
    }
  </div>
}

// The suggestion is read inside the change, since what she has just typed may alter it.
fn take_suggestion() {
  workshop.change_cam(it => {
    if results.suggestion is some(base) { it.base = base }
  })
}

view Row(finding: Finding) {
  live rig = results.cam.rig
  live has_failed = finding.has_failed()

  <li class="check-{finding.check.name}" class.failed={@has_failed}>
    <button
      class="plain"
      title="Turn the crank to this place"
      on.click={crank.turn_to(crank.degrees_at(finding.worst_step))}
    >
      <Icon name={if @has_failed { icons.triangle_alert } else { icons.check }}/>
      <span>
        {wording.title(finding.check)} <small class="limit">
          {wording.limit(finding.check, @rig)}
        </small>
      </span>
      <strong class="number">{wording.reading(finding, @rig)}</strong>
      if @has_failed { <small class="trouble">{wording.warning(finding)}</small> }
    </button>
  </li>
}
