// What keeps a round from ending before its members have had their say. The server's refusals and
// the board's screen give these rules in the same words.
import ./poll { fewest_proposals }

pub const shortest_notice = 48h

pub const first_time_rule = "The closing time must be at least 48 hours away."

pub const moving_rule =
  "The closing time can be moved later, but an earlier one must be at least 48 hours away."

// Says why a round can't be closed ahead of its time, or is none if it can.
pub fn why_not_close(proposal_count: Int, member_count: Int) -> Text? {
  if proposal_count >= max(member_count, fewest_proposals) { return none }

  proposals = proposal_count.with_noun("proposal", "proposals")
  members = member_count.with_noun("member", "members")
  "This round has {proposals} for {members}, so it can't be closed yet. That takes at least {fewest_proposals} proposals, and as many as there are members, counting unused invitations."
}
