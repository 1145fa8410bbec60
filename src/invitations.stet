// Who sent each invitation, so that it can't outlast their standing.
import server/backend { Staff, Tx }
import server/members { Members }
import server/store
import ./state { database, State }

pub data SenderIndexes { sender: store.Index<Text> }

pub SenderIndexes is store.Indexes<Text, Text> {
  fn add_keys(edit self, _invitee: Text, sender: Text) { @sender.add(sender) }
}

// The ids of those whom `sender` has invited, and who haven't accepted.
pub fn unused(db: State, everyone: Members, sender: Str) -> List<Text> {
  invitees = db.invited_by.all_with_key(it => it.sender, sender).keys()
  invitees.filter(id => everyone.get(id)?.invited == true)
}

pub fn withdraw(staff: Staff, edit db: State, edit tx: Tx, id: Str) {
  members.withdraw_invitation(edit tx, id, members.as_staff(staff), database)
  db.names.remove(id)
  db.invited_by.remove(id)
}

// Call this in the change that disables or demotes `sender`.
pub fn withdraw_all(staff: Staff, edit db: State, edit tx: Tx, sender: Str) {
  for id in unused(db, tx.members, sender) { withdraw(staff, edit db, edit tx, id) }
}
