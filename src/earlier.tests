// For scenes on rounds that only an earlier release could have saved.
import server/members
import server/private_rows { Private }
import server/rules
import server/saved_state { Tx }
import server/scenarios { kill, start }
import server/store
import ../share/poll { Division }
import ./roles { Role }
import ./round { Proposal, Round, RoundIndexes }
import ./state { Proposals, UserName }

// The State's tables, without its rules.
type Unchecked {
  names: store.Table<Text, UserName> = store.Table(),
  rounds: store.Table<Text, Round, store.InMemory, RoundIndexes> = store.Table(),
  proposals: Proposals = store.Table(),
}

Unchecked is store.Tables

Unchecked is saved_state.Stored {
  keeps_members = true

  fn rules(_before: Unchecked, _after: Unchecked, edit _tx: Tx) {}
}

const unchecked = saved_state.Database<Unchecked>.new()

pub const five_members: List<Text> = ["admin", "ann", "bo", "cy", "di"]

// Starts the server afresh, on data that has this round and the five members, of whom the first few
// have sent these proposals. Returns the round's id.
pub fn start_on_earlier(round: Round, proposals: List<Division> = []) -> Text {
  id = "earlier"
  kill()
  with saved_state.Store = unchecked.open_in("earlier", state.store_options) {
    for at, name in five_members {
      password = members.hash_password("a-password", unchecked)
      role = if at == 0 { Role.admin } else { Role.member }
      unchecked.change(rules.no_caller(), (db, tx) => {
        member = members.add_account(edit tx, "{name}@example.com", password, unchecked).id
        members.set_role(edit tx, member, role.rank(), members.allowed_by_app(), unchecked)
        db.names.insert(member, name)
        if proposals.get(at) is some(division) {
          db.proposals.insert((id, member), Private(member, Proposal { division, sent_at: tx.now }))
        }
      })
    }

    unchecked.change(rules.no_caller(), (db, _) => db.rounds.insert(id, round))
    unchecked.close()
  }

  start(["DATA=earlier"])
  id
}
