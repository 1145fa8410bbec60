// The buttons that the board has on a round.
import calls
import icons { Icon }
import router
import widgets/dialog
import widgets/menus
import ../../share/deadline
import ../../src/drafts
import ../../src/rounds { ShownRound }
import ../../src/schedule

pub view BoardActions(round: ShownRound) {
  <div class="row end">
    match round.stage {
      :draft => <DraftActions round={round}/>
      :open(closes_at) => <RunningActions round={round} closes_at={closes_at}/>
      :stalled => <RunningActions round={round}/>
      :closed(_) | :canceled => <button on.click={await duplicate(round.id)}>
        "Copy to a new round"
      </button>
    }
  </div>
}

fn duplicate(id: Str) {
  new_id = await Server.drafts.duplicate(id)
  router.push("/rounds/{new_id}/edit")
}

view DraftActions(round: ShownRound) {
  live decision = calls.deciding_on(round.plan)
  var is_opening = false

  fn delete() {
    if await dialog.confirm("Delete this draft?", accept: "Delete", is_destructive: true) {
      await Server.drafts.delete(round.id, @decision.seen)
      router.push("/")
    }
  }

  <button class="primary" on.click={@is_opening = true}>"Open to members"</button>
  <a class="button" href="/rounds/{round.id}/edit">"Edit"</a>
  <MoreMenu id={round.id}>
    <menus.MenuItem on.click={await delete()}>"Delete the draft"</menus.MenuItem>
  </MoreMenu>
  if @is_opening {
    <dialog.Dialog aria-label="Opening" on.close={@is_opening = false}>
      <form on.submit={await Server.schedule.open(round.id, @decision.seen, form)}>
        <h2>"Open “{round.plan.title}”?"</h2>
        <p>
          "Its fund, causes, limits, smallest grant and choice of whole amounts can't be changed afterward."
        </p>
        <ClosingField/>
        <footer>
          <button type="button" on.click={@is_opening = false}>"Not yet"</button>
          <button class="primary">"Open the round"</button>
        </footer>
      </form>
    </dialog.Dialog>
  }
}

helper turnout_of(round: ShownRound) {
  live member_count = Server.schedule.member_count()
  pub live why_not_close = deadline.why_not_close(round.proposal_count, try @member_count)
}

pub view TurnoutNotice(round: ShownRound) {
  live turnout = turnout_of(round)

  if @turnout.why_not_close is some(why) { <div class="alert">{why}</div> }
}

view RunningActions(round: ShownRound, closes_at: Moment? = none) {
  live decision = calls.deciding_on(round.stage)
  live turnout = turnout_of(round)
  var is_rescheduling = false

  fn close() {
    detail = "Nobody can send or change a proposal afterward, and the awards are final."
    if await dialog.confirm("Close this round now?", detail, accept: "Close and count") {
      await Server.schedule.close(round.id, @decision.seen)
    }
  }

  fn cancel() {
    is_sure = await dialog.confirm(
      "Cancel this round?",
      detail: "Its proposals won't be counted, and it can't be opened again.",
      accept: "Cancel it",
      decline: "Keep it",
      is_destructive: true,
    )
    if is_sure { await Server.schedule.cancel(round.id, @decision.seen) }
  }

  if round.stage is :open(_) {
    <button disabled={@turnout.why_not_close is not none} on.click={await close()}>
      "Close now"
    </button>
  }
  <button on.click={@is_rescheduling = true}>"Change closing time"</button>
  <MoreMenu id={round.id}>
    <menus.MenuItem on.click={await cancel()}>"Cancel the round"</menus.MenuItem>
  </MoreMenu>
  if @is_rescheduling {
    <dialog.Dialog aria-label="Rescheduling" on.close={@is_rescheduling = false}>
      <form
        on.submit={
          await Server.schedule.reschedule(round.id, @decision.seen, form)
          @is_rescheduling = false
        }
      >
        <h2>"When should it close?"</h2>
        <ClosingField current={closes_at}/>
        <footer>
          <button type="button" on.click={@is_rescheduling = false}>"Cancel"</button>
          <button class="primary">"Save"</button>
        </footer>
      </form>
    </dialog.Dialog>
  }
}

view ClosingField(current: Moment? = none) {
  <p>
    {if current is none { deadline.first_time_rule } else { deadline.moving_rule }}
  </p>
  <div>
    <label>
      "Closing time" <input name="closes_at" type="datetime-local" value={current} required/>
    </label>
  </div>
  <small class="muted">"This is in your own time zone. The round then closes by itself."</small>
}

view MoreMenu(id: Str, children: view()) {
  <menus.Menu class="icon" aria-label="More">
    view label() { <Icon name={icons.ellipsis}/> }
    <menus.MenuItem on.click={await duplicate(id)}>"Copy to a new round"</menus.MenuItem>
    children()
  </menus.Menu>
}
