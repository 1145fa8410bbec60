// Proves that what a round's screen is sent doesn't depend on what anyone else has proposed, apart
// from the result that's saved at closing. Nothing calls this.
import server/backend { User }
import server/private_rows { Private }
import ./proposals
import ./round { Proposal }
import ./rounds
import ./state { State }

type Reply<T, E> = answered(T) | refused(E)

fn reply<T, E>(ask: fn() -> T fails E) -> Reply<T, E> {
  :answered(ask() catch refusal { return :refused(refusal) })
}

// `key` is that of another member's proposal, in any round, and `other` is put in its place.
pub fn keeps_secret(
  edit db: State,
  user: User,
  id: Text,
  key: (Text, Text),
  other: Private<Proposal>,
) -> ProofOnly<Bool> fails nothing {
  claim result

  if key.1 == user.id or not db.proposals.has(key) { return proof_only(true) }
  before = (reply(() => rounds.one(user, db, id)), reply(() => proposals.mine(user, db, id)))
  db.proposals.put(key, other)
  after = (reply(() => rounds.one(user, db, id)), reply(() => proposals.mine(user, db, id)))
  proof_only(identical(before, after))
}
