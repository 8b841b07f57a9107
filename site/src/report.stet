// Says whether the cam will work, and if not, where and why.
import icons { Icon }
import ./checks { Finding }
import ./crank
import ./wording
import ./workshop

pub view Report() {
  <section class="panel" aria-labelledby="report-title">
    <header><h2 id="report-title">"Will it work?"</h2></header>
    <ul>
      for finding in workshop.findings { <Row finding={finding}/> }
    </ul>
  </section>
}

view Row(finding: Finding) {
  live rig = workshop.design.rig
  live has_failed = not finding.zones.is_empty()

  <li class="check-{finding.check.name}" class.failed={@has_failed}>
    <button
      class="plain"
      title="Turn the crank to this place"
      on.click={crank.turn_to(crank.degrees_at(finding.worst_step))}
    >
      <Icon name={if @has_failed { icons.triangle_alert } else { icons.check }}/>
      <span>
        {wording.title(finding.check)} <small class="limit">
          {wording.limit(finding.check, @rig)}
        </small>
      </span>
      <strong class="number">{wording.reading(finding, @rig)}</strong>
      if @has_failed { <small class="trouble">{wording.warning(finding)}</small> }
    </button>
  </li>
}
