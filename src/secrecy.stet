// Proves that what someone is sent doesn't depend on what the others have proposed, or on who they
// are, apart from the result that's saved at closing. Nothing calls this.
import calls { Edit, Seen }
import server/backend { Staff, Tx, User }
import server/private_rows { Private }
import server/store
import ../share/entries { Entries }
import ./account
import ./drafts
import ./plan { Plan }
import ./proposals { OwnProposal }
import ./round { Proposal, Stage }
import ./rounds
import ./schedule
import ./state { State }

type Reply<T, E> = answered(T) | refused(E)

fn reply<T, E>(ask: fn() -> T fails E) -> Reply<T, E> {
  :answered(ask() catch refusal { return :refused(refusal) })
}

// Takes `sender`'s proposal out of a round, and puts in `replacement` as `new_sender`'s. If they're
// the same member, this changes what was proposed, and otherwise it changes who proposed as well.
pub data Swap {
  round_id: Text,
  sender: Text,
  new_sender: Text,
  replacement: Private<Proposal>,
  times_sent: Int,
}

// Returns none if the swap would change how many have proposed, which is no secret.
fn swapped(db: State, swap: Swap) -> State? {
  var other = copy db
  if not other.proposals.has((swap.round_id, swap.sender)) { return none }
  other.proposals.remove((swap.round_id, swap.sender))
  if other.proposals.has((swap.round_id, swap.new_sender)) { return none }
  other.proposals.put((swap.round_id, swap.new_sender), swap.replacement)
  other.times_sent.remove((swap.round_id, swap.sender))
  other.times_sent.put((swap.round_id, swap.new_sender), swap.times_sent)
  other
}

fn Swap.involves(self, user: User) -> Bool { user.id == @sender or user.id == @new_sender }

// Whether `observe` gets the same answer or the same refusal, with the swap and without it.
fn is_unnoticed<T, E>(db: State, swap: Swap, observe: fn(State) -> T fails E) -> ProofOnly<Bool> {
  other = swapped(db, swap) else return proof_only(true)
  (first, second) = (reply(() => observe(db)), reply(() => observe(other)))
  proof_only(identical(first, second))
}

// ## Queries

pub fn a_round_keeps_secrets(db: State, swap: Swap, user: User, id: Text) -> ProofOnly<Bool>
    fails nothing {
  claim result

  if swap.involves(user) { return proof_only(true) }
  is_unnoticed(db, swap, world => {
    (
      reply(() => rounds.one(user, world, id)),
      reply(() => proposals.mine(user, world, id)),
      reply(() => proposals.times_sent(user, world, id)),
    )
  })
}

pub fn the_list_keeps_secrets(db: State, swap: Swap, user: User) -> ProofOnly<Bool> fails nothing {
  claim result

  if swap.involves(user) { return proof_only(true) }
  is_unnoticed(db, swap, world => rounds.list(user, world))
}

pub fn other_queries_keep_secrets(
  db: State,
  swap: Swap,
  user: User,
  staff: Staff,
  id: Text,
) -> ProofOnly<Bool> fails nothing {
  claim result

  is_unnoticed(
    db,
    swap,
    world => (
      account.me(user, world),
      account.my_name(user, world),
      drafts.usual_currency(staff, world),
      reply(() => drafts.plan_of(staff, world, id)),
    ),
  )
}

// ## Mutations

// A write's reply, and the tables that aren't secret as it leaves them. Comparing those shows that
// it doesn't copy a secret to where a query would find it.
data Effects<T, E> { reply: Reply<T, E>, rest: State }

fn effects_of<T, E>(
  db: State,
  tx: Tx,
  write: fn(edit State, edit Tx) -> T fails E,
) -> Effects<T, E> {
  var changed = copy db, own_tx = copy tx

  // allow(lost-edit): Nothing here is meant to be saved.
  replied = reply(() => write(edit changed, edit own_tx))
  changed.proposals = store.Table()
  changed.times_sent = store.Table()
  Effects { reply: replied, rest: changed }
}

type Answer = done(()) | new_id(Text) | saved(Plan) | sent(Entries)

pub type MemberWrite = send(Seen<Int>, Edit<Entries>) | withdraw(Seen<OwnProposal>)

pub fn proposing_keeps_secrets(
  db: State,
  tx: Tx,
  swap: Swap,
  user: User,
  id: Text,
  write: MemberWrite,
) -> ProofOnly<Bool> fails nothing {
  claim result

  if swap.involves(user) { return proof_only(true) }
  is_unnoticed(db, swap, world => {
    effects_of(world, tx, (state, own_tx) => match write {
      :send(count, change) =>
        Answer.sent(proposals.send(user, edit state, edit own_tx, id, count, change))
      :withdraw(seen) => Answer.done(proposals.withdraw(user, edit state, edit own_tx, id, seen))
    })
  })
}

// Add a case for each new mutation.
pub type BoardWrite =
  | add(Plan)
  | update(Edit<Plan>)
  | delete(Seen<Plan>)
  | duplicate
  | cancel(Seen<Stage>)

fn BoardWrite.run(self, staff: Staff, edit db: State, edit tx: Tx, id: Text) -> Answer {
  match self {
    :add(plan) => :new_id(drafts.add(staff, edit db, edit tx, plan))
    :update(change) => :saved(drafts.update(staff, edit db, id, change))
    :delete(seen) => :done(drafts.delete(staff, edit db, id, seen))
    :duplicate => :new_id(drafts.duplicate(staff, edit db, edit tx, id))
    :cancel(seen) => :done(schedule.cancel(staff, edit db, id, seen))
  }
}

pub fn managing_keeps_secrets(
  db: State,
  tx: Tx,
  swap: Swap,
  staff: Staff,
  id: Text,
  write: BoardWrite,
) -> ProofOnly<Bool> fails nothing {
  claim result

  is_unnoticed(db, swap, world => {
    effects_of(world, tx, (state, own_tx) => write.run(staff, edit state, edit own_tx, id))
  })
}

// These two send mail, which makes them too much for the prover as cases of BoardWrite.
pub fn opening_keeps_secrets(
  db: State,
  tx: Tx,
  swap: Swap,
  staff: Staff,
  id: Text,
  seen: Seen<Plan>,
  closes_at: Moment,
) -> ProofOnly<Bool> fails nothing {
  claim result

  is_unnoticed(db, swap, world => {
    effects_of(world, tx, (state, own_tx) => {
      schedule.open(staff, edit state, edit own_tx, id, seen, closes_at)
    })
  })
}

pub fn rescheduling_keeps_secrets(
  db: State,
  tx: Tx,
  swap: Swap,
  staff: Staff,
  id: Text,
  seen: Seen<Stage>,
  closes_at: Moment,
) -> ProofOnly<Bool> fails nothing {
  claim result

  is_unnoticed(db, swap, world => {
    effects_of(world, tx, (state, own_tx) => {
      schedule.reschedule(staff, edit state, edit own_tx, id, seen, closes_at)
    })
  })
}

// This compares only the reply, since the result that it saves is meant to depend on the proposals.
pub fn closing_keeps_secrets(
  db: State,
  tx: Tx,
  swap: Swap,
  staff: Staff,
  id: Text,
  seen: Seen<Stage>,
) -> ProofOnly<Bool> fails nothing {
  claim result

  is_unnoticed(db, swap, world => {
    effects_of(
      world,
      tx,
      (state, own_tx) => schedule.close(staff, edit state, edit own_tx, id, seen),
    ).reply
  })
}
