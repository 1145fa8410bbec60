// One round, at whatever stage it has reached.
import locale
import widgets/relative_time { RelativeTime }
import ../../share/poll { fewest_proposals }
import ../../share/terms { has_cents }
import ../../src/account
import ../../src/plan { Plan }
import ../../src/proposals { OwnProposal }
import ../../src/round { Stage }
import ../../src/rounds { ShownRound }
import ./awards
import ./board_actions { BoardActions, TurnoutNotice }
import ./formats
import ./layout { Shell }
import ./proposal_form { ProposalForm }
import ./results { Results }
import ./round_parts { CauseText, LargeSum, StageBadge }

view RoundScreen(id: Text) at "/rounds/{id}" in Shell {
  live round = await Server.rounds.one(id)
  live sent = await Server.proposals.mine(id)
  live times_sent = await Server.proposals.times_sent(id)
  live me = await Server.account.me()

  <title>"{@round.plan.title} · Giving Split"</title>
  <header>
    <div class="row"><h1>{@round.plan.title}</h1><StageBadge stage={@round.stage}/></div>
    if @me?.is_on_board == true { <BoardActions round={@round}/> }
  </header>
  if not @round.plan.message.is_blank() { <p class="lead">{@round.plan.message}</p> }
  <Figures round={@round}/>
  if @round.plan.whole_amounts { <WholeAmounts stage={@round.stage}/> }
  <StageNotice round={@round}/>
  if @me?.is_on_board == true and @round.stage is :open(_) { <TurnoutNotice round={@round}/> }
  match @round.stage {
    :open(_) => <ProposalForm id={id} plan={@round.plan} sent={@sent} times_sent={@times_sent}/>
    :closed(outcome) => <Results
      plan={@round.plan}
      rows={awards.rows(@round.plan, outcome, @sent)}
    />
    :draft | :stalled | :canceled => <CauseList plan={@round.plan} sent={@sent}/>
  }
}

view Figures(round: ShownRound) {
  <dl class="stats">
    <div class="sum">
      <dt>"Fund"</dt><dd><LargeSum plan={round.plan} cents={round.plan.fund.units}/></dd>
    </div>
    if round.plan.smallest_grant is some(smallest) {
      <div class="sum">
        <dt>"Smallest grant"</dt><dd><LargeSum plan={round.plan} cents={smallest.units}/></dd>
      </div>
    }
    if round.stage is not :draft {
      <div>
        <dt>"Proposals"</dt>
        <dd>{round.proposal_count.with_commas()}</dd>
        if round.stage is :open(_) and round.proposal_count < fewest_proposals {
          <dd>"A result takes at least {fewest_proposals}"</dd>
        }
      </div>
    }
    if round.stage is :open(closes_at) {
      <div>
        <dt>"Closes"</dt>
        <dd><RelativeTime at={closes_at}/></dd>
        <dd>{locale.date_time(closes_at)}</dd>
      </div>
    }
    if round.stage is :closed(outcome) {
      <div>
        <dt>"Closed"</dt>
        <dd>{locale.moment_date(outcome.closed_at)}</dd>
        <dd>{locale.moment_time(outcome.closed_at)}</dd>
      </div>
    }
  </dl>
}

view WholeAmounts(stage: Stage) {
  <p>
    match stage {
      :draft | :open(_) | :stalled => "The awards will be in whole amounts."
      :canceled => "The awards would have been in whole amounts."
      :closed(outcome) => if outcome.awards.any(has_cents) {
        "This round asked for whole amounts, but these awards weren't rounded."
      } else {
        "The awards were rounded to whole amounts."
      }
    }
  </p>
}

view StageNotice(round: ShownRound) {
  match round.stage {
    :draft => <div class="alert">"Only the board can see this draft."</div>
    :stalled => <div class="alert warning">
      "Time ran out with fewer than {fewest_proposals} proposals, so there's no result. The board can give the round more time, or cancel it."
    </div>
    :canceled => <div class="alert">
      "The board canceled this round, so its proposals weren't counted."
    </div>
    else => {}
  }
}

view CauseList(plan: Plan, sent: OwnProposal?) {
  <h2>"Causes"</h2>
  <ul class="list">
    for at, cause in plan.causes {
      <li>
        <CauseText plan={plan} cause={cause}/>
        if sent is some(proposal) {
          <span class="muted">"You proposed {formats.money(proposal.division[at], plan)}"</span>
        }
      </li>
    }
  </ul>
}
