// What the server saves, and the rules that it follows. Rows are held in memory, and each change is
// synced to a log on disk before the reply is sent.
import server/members
import server/private_rows { Private }
import server/saved_state
import server/store
import ./invitations { SenderIndexes }
import ./roles { Role }
import ./round { Proposal, Round, RoundIndexes }
import ./rules

// A form shows the message that follows each `where`.
pub type UserName = Text
  where not it.is_blank() and it.char_count() <= 100, "Enter a name of up to 100 characters."

// By round id and then user id, so a member's new proposal takes the place of their old one.
pub type Proposals = store.Table<(Text, Text), Private<Proposal>>

pub type State {
  // By user id. Show these to others, and not email addresses.
  pub names: store.Table<Text, UserName> = store.Table(),
  pub rounds: store.Table<Text, Round, store.InMemory, RoundIndexes> = store.Table(),  // by id
  pub proposals: Proposals = store.Table(),

  // How many proposals each member has sent in each round, including those that they've replaced or
  // withdrawn. It has the same keys as the proposals, and is as secret.
  pub times_sent: store.Table<(Text, Text), Int> = store.Table(),

  // By user id, the id of whoever last invited them. It has no row for an invitation that was sent
  // before senders were recorded.
  pub invited_by: store.Table<Text, Text, store.InMemory, SenderIndexes> = store.Table(),
}

pub State is store.Tables

pub spec fn changes_only_round(before: State, after: State, id: Str) -> Bool {
  every other: Text {
    other == id or identical(after.rounds.row(other), before.rounds.row(other))
  }
}

pub const database = saved_state.Database<State>.new()

// Users sign in with an email address that they've shown is theirs. Their session is in a cookie.
pub const store_options: saved_state.Options = saved_state.Options {
  members: members.Options {
    token_transport: :cookie,
    names: :confirmed_emails,
    // So that an admin who leaves can be removed by another. The price is that any admin can
    // demote or disable the rest.
    top_role: Role.admin.rank(),
  },
}

pub State is saved_state.Stored {
  keeps_members = true
  keeps_jobs = true
  staff_role = Role.board.rank()  // The lowest rank for an export that takes `Staff`.

  // This runs after every change, whichever mutation, job or sign-up made it. If a rule is broken,
  // nothing is saved. `proved require` has `stet prove` show that no change ever breaks it.
  fn rules(before: State, after: State, edit tx: saved_state.Tx) {
    // A new table won't compile until it's listed here, which is a reminder to give it a rule.
    State { names: _, rounds: _, proposals: _, times_sent: _, invited_by: _ } = after

    kept_names = tx.keeps_rule(
      "only the board can set someone else's name",
      rules.names_are_own(before, after, tx),
    )
    proved require kept_names

    kept_senders = tx.keeps_rule(
      "an invitation belongs to the board member who sent it",
      rules.invitations_are_own(before, after, tx),
    )
    proved require kept_senders

    kept_board = tx.keeps_rule(
      "only the board or its closing time changes a round",
      rules.board_runs_rounds(before, after, tx),
    )
    proved require kept_board

    kept_plans = tx.keeps_rule(
      "an opened round keeps its fund and causes",
      rules.opened_plans_stay(before, after),
    )
    proved require kept_plans

    kept_sound_plans = tx.keeps_rule(
      "a round opens only if its causes differ and its terms can be met",
      rules.only_sound_plans_open(before, after),
    )
    proved require kept_sound_plans

    kept_endings =
      tx.keeps_rule("a round that has ended never changes", rules.endings_are_final(before, after))
    proved require kept_endings

    kept_own = tx.keeps_rule(
      "a proposal is a member's, and only they change it",
      rules.proposals_are_own(before, after, tx),
    )
    proved require kept_own

    kept_times_sent = tx.keeps_rule(
      "each proposal that's sent adds one to its member's count",
      rules.sending_is_counted(before, after, tx),
    )
    proved require kept_times_sent

    kept_in_time = tx.keeps_rule(
      "proposals change only while their round is open",
      rules.proposals_are_in_time(before, after, tx),
    )
    proved require kept_in_time

    kept_fund_divided = tx.keeps_rule(
      "a proposal divides the whole fund",
      rules.proposals_divide_the_fund(before, after),
    )
    proved require kept_fund_divided

    kept_in_range = tx.keeps_rule(
      "each amount is nothing, or from the smallest grant up to its cause's limit",
      rules.proposed_amounts_are_in_range(before, after),
    )
    proved require kept_in_range

    kept_no_cents = tx.keeps_rule(
      "a round with whole amounts takes no proposal with cents",
      rules.proposals_keep_to_whole_amounts(before, after),
    )
    proved require kept_no_cents

    kept_enough = tx.keeps_rule(
      "a result comes from at least five proposals",
      rules.results_have_enough_proposals(before, after),
    )
    proved require kept_enough

    kept_notice = tx.keeps_rule(
      "a first or earlier closing time is at least 48 hours away",
      rules.closing_times_give_notice(before, after, tx),
    )
    proved require kept_notice

    kept_turnout = tx.keeps_rule(
      "a round closes early only with as many proposals as members",
      rules.early_closings_have_turnout(before, after, tx),
    )
    proved require kept_turnout

    kept_totals = tx.keeps_rule(
      "the awards and the averages each total the fund",
      rules.results_total_the_fund(before, after),
    )
    proved require kept_totals

    kept_limits = tx.keeps_rule(
      "no award is above its cause's limit",
      rules.awards_are_within_limits(before, after),
    )
    proved require kept_limits

    // The claim on `closing.outcome_of` says what the count is.
    kept_count = tx.keeps_rule(
      "a result is the count of its round's proposals",
      rules.results_are_counted(before, after, tx),
    )
    proved require kept_count
  }
}
