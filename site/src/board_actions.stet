// The buttons that the board has on a round.
import calls
import icons { Icon }
import router
import widgets/dialog
import widgets/menus
import ../../src/drafts
import ../../src/rounds { ShownRound }

pub view BoardActions(round: ShownRound) {
  <div class="row">
    match round.stage {
      :draft => <DraftActions round={round}/>
      else => <button on.click={await duplicate(round.id)}>"Copy to a new round"</button>
    }
  </div>
}

fn duplicate(id: Str) {
  new_id = await Server.drafts.duplicate(id)
  router.push("/rounds/{new_id}/edit")
}

view DraftActions(round: ShownRound) {
  live decision = calls.deciding_on(round.plan)

  fn delete() {
    if await dialog.confirm("Delete this draft?", accept: "Delete", is_destructive: true) {
      await Server.drafts.delete(round.id, @decision.seen)
      router.push("/")
    }
  }

  <a class="button" href="/rounds/{round.id}/edit">"Edit"</a>
  <MoreMenu id={round.id}>
    <menus.MenuItem on.click={await delete()}>"Delete the draft"</menus.MenuItem>
  </MoreMenu>
}

view MoreMenu(id: Str, children: view()) {
  <menus.Menu class="icon" aria-label="More">
    view label() { <Icon name={icons.ellipsis}/> }
    <menus.MenuItem on.click={await duplicate(id)}>"Copy to a new round"</menus.MenuItem>
    children()
  </menus.Menu>
}
