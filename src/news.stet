// Email about rounds. There may be only one or two a year, so nobody would think to look.
import error
import json { Json }
import smtp
import zone
import server/backend { Tx }
import server/jobs
import server/mail
import server/members { Member }
import server/rules { no_caller }
import ./mail_settings { Mailer }
import ./roles { Role }
import ./round { Stage }
import ./state { database }

pub table News | audience: Role | subject: Str                     | request: Str {
  opened       | :member        | "A giving round is open"         | "Say how you would divide the fund"
  rescheduled  | :member        | "A round has a new closing time" | "Send or change your proposal before then"
  closed       | :member        | "The awards are in"              | "See where the fund goes"
  stalled      | :board         | "A round has too few proposals"  | "Give it more time, or cancel it"
}

News is Json

data Letter { news: News, round_id: Text, member_id: Text }
Letter is Json { is_saved = true }

data Letters {}

Letters is jobs.Queue {
  name = "letters"
  Value = Letter
}

fn should_hear(member: Member, news: News) -> Bool {
  roles.is_at_least(member.role, news.audience) and not member.disabled and not member.invited
}

// Call this in the change that makes the news, so that neither is saved without the other.
pub fn announce(edit tx: Tx, round_id: Str, news: News) {
  everyone = tx.members.list().items
  for member in everyone.filter(member => should_hear(member, news)) {
    Letters {}.add(edit tx, round_id, Letter { news, round_id, member_id: member.id })
  }
}

// Sends the letters until the server stops. account_mail.stet logs what's wrong with the settings.
pub fn send_letters() {
  (mailer, site_url) = (mail_settings.mailer(), mail_settings.site_url()) catch _ { return }
  options = jobs.Options { give_up: :not_ever }
  Letters {}.run_calls(database, :one_peer, job => send(mailer, site_url, job), options: options)
}

// Run this at each start. An earlier release gave up on a letter after three days, and a relay may
// have refused one because of a setting that has now been mended.
pub fn retry_given_up() {
  if database.jobs().count_given_up(Letters {}) == 0 { return }
  database.change(no_caller(), (_, tx) => Letters {}.retry_all_now(edit tx))
}

table is_still_true(news: News, stage: Stage) -> Bool {
  :opened or :rescheduled | :open(_)   => true
  :closed                 | :closed(_) => true
  :stalled                | :stalled   => true
  _                       | _          => false
}

// A letter waits for as long as the relay is down, so this looks again at whether it's wanted, and
// at when the round closes.
fn send(mailer: Mailer, site_url: Href, job: jobs.Job<Letter>) {
  Letter { news, round_id, member_id } = job.value
  member = database.members().get(member_id) else return
  about = database.state().rounds.get(round_id) else return
  if not should_hear(member, news) or not is_still_true(news, about.stage) { return }

  address =
    smtp.Address.parse_international(member.name) else fail jobs.give_up(error.other("bad address"))
  link: Href = "{site_url}/rounds/{round_id}"
  closes_at = if about.stage is :open(time) { time } else { none }
  notice =
    closes_at.map(time => zone.format("It closes on %B %-d, %Y at %H:%M UTC.\n\n", time)) else ""
  message = smtp.Mail {
    sender: smtp.Mailbox { name: "Giving Split", address: mailer.sender },
    to: [smtp.Mailbox { name: "", address }],
    subject: news.subject,
    text: "{about.plan.title}\n\n{notice}{news.request}:\n{link}\n",
  }

  // A mailbox may hide a second letter with the same key, even if it gives another time.
  key = job.idempotency_key + (closes_at.map(time => "-{time.ms()}") else "")

  // If the round changes while the relay is taking the letter, it's dropped and tried again.
  verdict = mail.try_send_smtp_if(mailer.relay, key, message, () => {
    database.state().rounds.get(round_id)?.stage == about.stage
  })

  // Otherwise an address that's gone would be tried every few minutes for ever.
  if verdict is :give_up(refusal, _) { fail jobs.give_up(refusal) }
  jobs.require_sent(verdict)
}
