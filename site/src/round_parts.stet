// Pieces that several screens show of a round.
import ../../src/plan { Cause }
import ../../src/round { Stage }

pub view StageBadge(stage: Stage) {
  match stage {
    :draft => <span class="badge">"Draft"</span>
    :open(_) => <span class="badge success">"Open"</span>
    :stalled => <span class="badge warning">"Too few proposals"</span>
    :closed(_) => <span class="badge">"Closed"</span>
    :canceled => <span class="badge">"Canceled"</span>
  }
}

pub view CauseText(cause: Cause) {
  <div class="cause">
    <strong>{cause.name}</strong>
    if not cause.description.is_blank() { <p class="muted">{cause.description}</p> }
  </div>
}
