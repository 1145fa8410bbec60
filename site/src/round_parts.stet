// Pieces that several screens show of a round.
import ../../src/plan { Cause, Plan }
import ../../src/round { Stage }
import ./formats

pub view StageBadge(stage: Stage) {
  match stage {
    :draft => <span class="badge">"Draft"</span>
    :open(_) => <span class="badge success">"Open"</span>
    :stalled => <span class="badge warning">"Too few proposals"</span>
    :closed(_) => <span class="badge">"Closed"</span>
    :canceled => <span class="badge">"Canceled"</span>
  }
}

pub view LargeSum(plan: Plan, cents: Int) {
  live sum = formats.money(cents, plan)

  <span class="large-sum" style.--sum-length={@sum.char_count()}>{@sum}</span>
}

pub view CauseText(plan: Plan, cause: Cause) {
  <div class="cause">
    <strong>{cause.name}</strong>
    if not cause.description.is_blank() { <p class="muted">{cause.description}</p> }
    <Limit plan={plan} cents={cause.limit?.units}/>
  </div>
}

pub view Limit(plan: Plan, cents: Int?) {
  if cents is some(limit) {
    <p class="muted limit">"Limit: {formats.money(limit, plan)}"</p>
  }
}
