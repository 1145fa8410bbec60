// How the board prepares a round, before any member sees it.
import calls { Edit, Seen }
import server/backend { Staff, Tx }
import ../share/money { Currency }
import ./access
import ./plan { Plan }
import ./round { Round }
import ./state { State }

export query plan_of(staff: Staff, db: State, id: Text) -> Plan { access.draft(db, staff, id).plan }

// A new round starts with the currency of the one before.
export query usual_currency(_: Staff, db: State) -> Currency {
  db.rounds.all().reversed().limit(1).values().first()?.plan.currency else :usd
}

// Returns the new round's id.
export mutation add(_: Staff, edit db: State, edit tx: Tx, plan: Plan) -> Text {
  claim if succeeds {
    db.rounds.row(result) == Round { plan } and state.changes_only_round(old db, db, result)
  }

  plan.check_causes_differ()
  id = tx.new_id()
  db.rounds.insert(id, Round { plan })
  id
}

export mutation update(staff: Staff, edit db: State, id: Text, change: Edit<Plan>) -> Plan {
  claim if succeeds {
    (old db).rounds.row(id) is some(was)
      and result == change.over(was.plan)
      and db.rounds.row(id) == Round { plan: result }
  }

  claim state.changes_only_round(old db, db, id)

  edited = change.over(access.draft(db, staff, id).plan)
  edited.check_causes_differ()
  db.rounds.put(id, Round { plan: edited })
  edited
}

export mutation delete(staff: Staff, edit db: State, id: Text, seen: Seen<Plan>) {
  claim if succeeds { db.rounds.row(id) is none }
  claim state.changes_only_round(old db, db, id)

  seen.check_unchanged(access.draft(db, staff, id).plan)
  db.rounds.remove(id)
}

// Starts a draft from any round's plan, and returns its id.
export mutation duplicate(staff: Staff, edit db: State, edit tx: Tx, id: Text) -> Text {
  claim if succeeds {
    (old db).rounds.row(id) is some(was)
      and db.rounds.row(result) == Round { plan: was.plan }
      and state.changes_only_round(old db, db, result)
  }

  original = access.managed_round(db, staff, id)
  new_id = tx.new_id()
  db.rounds.insert(new_id, Round { plan: original.plan })
  new_id
}
