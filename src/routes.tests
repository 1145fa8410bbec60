// Plays generated steps on the whole server and on a plain model of two rounds, and compares them.
import calls { Seen }
import server/scenarios { TestClient, kill, start, wait }
import ../share/money { Amount, Cents }
import ../share/poll { Division }
import ./account { signed_in }
import ./main { play }
import ./people { invited }
import ./plan { Plan, spring_plan }
import ./proposals { proposing, sent_by, withdrawing }
import ./round { Stage }
import ./schedule { march, open_round, stage_of }

type Member = Int where 0 <= it < 6
type Cause = Int where 0 <= it < 3
type RoundNumber = Int where 0 <= it < 2
type DaysAhead = Int where 0 <= it <= 3

type Request = propose(Member, Cause) | withdraw(Member) | close | move(DaysAhead) | cancel
type Event = nothing_else | restart | next_day

// After each request comes an event.
data Step { round: RoundNumber, request: Request, event: Event }
type Steps = List<Step> where it.size <= 12

type ModelStage = open(last_day: Int) | stalled | closed | canceled

// Each member backs one cause with the whole fund, so the causes share it by their backers.
data Model { stage: ModelStage, backed: List<Cause?>, plan: Plan }

fn Model.shares_of(self, backed: [Cause?]) -> Division {
  backers = backed.count(choice => choice is not none)
  exact = List.filled_by(3, cause => @plan.fund.units * backed.count(choice => choice == cause))
  to_nearest(exact, backers).map(cents => Cents(cents))
}

// Divides each amount by the unit, rounding down. The odd units go to those that came nearest.
fn to_nearest(amounts: [Int], unit: Int) -> List<Int> {
  var units = amounts.map(amount => amount / unit)
  nearest_first = [0, 1, 2].sorted_by(cause => -(amounts[cause] % unit))
  for cause in nearest_first[..amounts.sum() / unit - units.sum()] { units[cause] += 1 }
  units
}

// To drop a cause is to leave out its backers. These rounds have no limits.
fn Model.to_the_cent(self) -> Division {
  medians = @shares_of(@backed)
  smallest = @plan.smallest_grant else return medians
  var still_in = copy @backed
  for cause in [2, 1, 0].sorted_by(it => medians[it]) {
    if @shares_of(still_in)[cause] < smallest.units { still_in.retain(choice => choice != cause) }
  }

  @shares_of(still_in)
}

fn Model.awards(self) -> Division {
  if not @plan.whole_amounts { return @to_the_cent() }
  to_nearest(@to_the_cent().map(cents => Int(cents)), 100).map(dollars => Cents(dollars * 100))
}

fn Model.count(self) -> Int { @backed.count(choice => choice is not none) }

// Returns whether the request is accepted.
fn Model.apply(edit self, request: Request, day: Int) -> Bool {
  is_under_way = @stage is :open(_) | :stalled
  match request {
    :propose(member, cause) if @stage is :open(_) => @backed[member] = cause
    :withdraw(member) if @stage is :open(_) => @backed[member] = none
    :close if is_under_way and @count() == @backed.size => @stage = :closed

    // It's morning, and rounds close in the evening, so two days ahead is enough notice.
    :move(days) if is_under_way and days >= 2 => @stage = :open(day + days)
    :move(days) if @stage is :open(last_day) and day + days >= last_day =>
      @stage = :open(day + days)
    :cancel if is_under_way => @stage = :canceled
    else => return false
  }

  true
}

fn Model.begin_day(edit self, day: Int) {
  if @stage is :open(last_day) and last_day < day {
    @stage = if @count() >= 5 { :closed } else { :stalled }
  }
}

fn Model.is_at(self, stage: Stage) -> Bool {
  match @stage {
    :open(last_day) => stage == :open(march(last_day))
    :stalled => stage is :stalled
    :canceled => stage is :canceled
    :closed => stage is :closed(outcome)
      and outcome.medians == @shares_of(@backed)
      and outcome.averages == @shares_of(@backed)
      and outcome.awards == @awards()
  }
}

// The first member is on the board.
fn is_accepted(members: [TestClient], id: Str, plan: Plan, request: Request, day: Int) -> Bool {
  (board, seen) = (members[0], Seen.of(stage_of(members[0], id)))
  reply = match request {
    :propose(member, cause) => {
      amounts = List<Amount>.filled_by(3, at => if at == cause { plan.fund } else { 0 })
      members[member].post_call(proposing(members[member], id, amounts))
    }
    :withdraw(member) => members[member].post_call(withdrawing(members[member], id))
    :close => board.post_call(Server.schedule.close(id, seen))
    :move(days) => board.post_call(Server.schedule.reschedule(id, seen, march(day + days)))
    :cancel => board.post_call(Server.schedule.cancel(id, seen))
  }

  expect reply.status() is 200 | 204 | 400
  reply.status() != 400
}

fn expect_agreement(members: [TestClient], id: Str, model: Model) {
  for member, client in members {
    (shown, choice) = (client.send(Server.rounds.one(id)), model.backed[member])
    expect model.is_at(shown.stage) and shown.proposal_count == model.count()
    expect shown.has_proposed == (choice is not none)
    expect sent_by(client, id) == choice.map(_ => model.shares_of([choice]))
    expect client.send(Server.rounds.list()).has(shown)
  }
}

test "the server agrees with a plain model of two rounds" (steps: Steps) with scenarios {
  set_time_limit(5m)
  play(() => {
    members = [signed_in("admin")] + ["ann", "bo", "cy", "di", "ed"].map(name => invited(name).0)
    plans = [
      Plan { ..spring_plan(), fund: 901, whole_amounts: true },
      Plan { ..spring_plan(), smallest_grant: 225 },
    ]
    ids = plans.map(plan => open_round(members[0], plan: plan))
    var models = plans.map(plan => Model { stage: :open(3), backed: List.filled(6, none), plan })

    var day = 2
    wait(24h)

    // One round starts a proposal short of a result, and the other with just enough to close early.
    starts: List<(RoundNumber, Member, Cause)> = [
      (0, 0, 0), (0, 1, 1), (0, 4, 1), (0, 5, 2), (1, 1, 2), (1, 2, 2), (1, 3, 0), (1, 4, 1),
      (1, 5, 2), (1, 0, 1),
    ]
    first_steps = starts.map(((round, member, cause)) => Step {
      round,
      request: :propose(member, cause),
      event: :nothing_else,
    })

    for Step { round, request, event } in first_steps + steps {
      is_expected = models[round].apply(request, day)
      expect is_accepted(members, ids[round], plans[round], request, day) == is_expected
      match event {
        :nothing_else => {}
        :restart => {
          kill()
          start([])
        }
        :next_day => {
          wait(24h)
          day += 1
          for edit model in models { model.begin_day(day) }
        }
      }

      for at, id in ids { expect_agreement(members, id, models[at]) }
    }
  })
}
