// The first screen, which lists the rounds.
import icons { Icon }
import widgets/relative_time { RelativeTime }
import ../../src/account
import ../../src/rounds { ShownRound }
import ./awards
import ./formats
import ./layout { Shell }
import ./round_parts { LargeSum, StageBadge }

view HomeScreen() at "/" in Shell {
  live listed = await Server.rounds.list()
  live me = await Server.account.me()

  <title>"Rounds · Giving Split"</title>
  <header>
    <hgroup><h1>"Giving rounds"</h1><p>"Decide together where our charity fund goes."</p></hgroup>
    if @me?.is_on_board == true {
      <a class="button primary" href="/rounds/new"><Icon name={icons.plus}/>"New round"</a>
    }
  </header>
  if @me?.role == :applicant {
    <div class="empty">
      <Icon name={icons.hourglass}/>
      <h2>"Waiting for the board"</h2>
      <p>
        "They check that each account is a member's. The rounds will appear here once you're in."
      </p>
    </div>
  } else if @listed.is_empty() {
    <div class="empty">
      <Icon name={icons.sprout}/>
      <h2>"No rounds yet"</h2>
      <p>"When the board opens one, you'll divide its fund here."</p>
    </div>
  }
  <Rounds title="Under way" listed={@listed.filter(round => round.stage is :open(_) | :stalled)}/>
  <Rounds title="Drafts" listed={@listed.filter(round => round.stage is :draft)}/>
  <Rounds
    title="Past rounds"
    listed={@listed.filter(round => round.stage is :closed(_) | :canceled)}
  />
}

view Rounds(title: Str, listed: List<ShownRound>) {
  if listed.is_empty() { return }
  <h2>{title}</h2>
  for round in listed { <RoundCard round={round}/> }
}

view RoundCard(round: ShownRound) {
  <article class="card round">
    <div class="stack">
      <div class="row">
        <h3><a href="/rounds/{round.id}">{round.plan.title}</a></h3>
        <StageBadge stage={round.stage}/>
      </div>
      <p>
        <span class="fund"><LargeSum plan={round.plan} cents={round.plan.fund.units}/></span>
        <span class="muted">" for {round.plan.causes.size} causes"</span>
      </p>
      <Progress round={round}/>
    </div>
    <Preview round={round}/>
  </article>
}

const preview_size = 5

// The first few causes, or the largest awards once there are any.
view Preview(round: ShownRound) {
  live plan = round.plan
  live shown = min(@plan.causes.size, preview_size)

  <ul class="preview">
    if round.stage is :closed(outcome) {
      for row in awards.rows(@plan, outcome, none)[..@shown] {
        <li>
          <span>{row.cause}</span><strong class="number">{formats.money(row.award, @plan)}</strong>
        </li>
      }
    } else {
      for cause in @plan.causes[..@shown] { <li><span>{cause.name}</span></li> }
    }
    if @plan.causes.size > @shown {
      <li class="muted">"and {@plan.causes.size - @shown} more"</li>
    }
  </ul>
}

view Progress(round: ShownRound) {
  live proposals = round.proposal_count.with_noun("proposal", "proposals")

  match round.stage {
    :draft => <p class="muted">"Only the board can see this."</p>
    :canceled => <p class="muted">"The board canceled this round."</p>
    :stalled => <p class="muted">"Its time ran out with {@proposals}. The board can extend it."</p>
    :closed(outcome) => {
      <p class="muted">
        "Closed " <RelativeTime at={outcome.closed_at} is_past={true}/> " · {@proposals}"
      </p>
      <p class="next"><Icon name={icons.chart_bar}/>"See the awards"</p>
    }
    :open(closes_at) => {
      <p class="muted">"Closes " <RelativeTime at={closes_at}/> " · {@proposals} so far"</p>
      if round.has_proposed {
        <p class="next success"><Icon name={icons.circle_check}/>"Your proposal is in"</p>
      } else {
        <p class="next warning"><Icon name={icons.circle_arrow_right}/>"Make your proposal"</p>
      }
    }
  }
}
