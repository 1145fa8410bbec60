# Giving Split

Giving Split lets the members of a cooperative decide together how to divide its charity fund. It's a web app with a server of its own, which the board and the members sign in to.

The board lists some good causes and the sum that it has set aside. That's a *round*. Each member privately divides the whole sum among the causes, which is their *proposal*. When the round closes, everyone sees a chart of what each cause is awarded, beside what plain averaging would have given.

The awards go by each cause's middle amount, its *median*, so an extreme proposal has little pull. Plain medians seldom add up to the fund, so the app adds imaginary proposals, and slides them upward together until the medians do. That method is called *moving phantoms*, and anyone can try it on the app's screen "How it works".

A board will want the sections up to "What's only tested". The last two are for whoever hosts the app or changes it.

## A round from start to end
In this example you and four other members divide $1,000, and you play all five on your own machine. You need Stet, the language that the app is written in, and Node 22.15 or later.

1. **Start the server** from this folder, and wait until it prints `ready 8080`. It saves everything in the folder data/.

       ADMIN_EMAIL=you@example.com ADMIN_PASSWORD=choose-one stet run

2. **Sign in.** Open http://127.0.0.1:8080, and sign in as `you@example.com` with the password `choose-one`. You're the admin, which also makes you a member and puts you on the board.
3. **Invite the members.** Under People, press "Invite someone". Enter the name Ann and the address `ann@example.com`, and press "Invite". Do the same for Bo, Cy and Di. No mail is set up yet, so the server prints each invitation in your terminal, with a link that begins `http://127.0.0.1:8080/reset#`.
4. **Draft the round.** Under Rounds, press "New round". Enter the title Spring giving, and 1000 as the sum set aside. Press "Add a cause" once, name the three causes Food bank, Shelter and Choir, and press "Save draft".
5. **Open it.** Press "Open to members", choose a closing time a week from now, and press "Open the round".
6. **Send your proposal.** Enter the amounts in the first row of this table, and press "Send my proposal".

   | Member | Food bank | Shelter | Choir |
   |-|-|-|-|
   | You | 500 | 400 | 100 |
   | Ann | 600 | 300 | 100 |
   | Bo | 400 | 450 | 150 |
   | Cy | 450 | 500 | 50 |
   | Di | 0 | 0 | 1000 |

7. **Send the other four.** Open Ann's link, enter a password such as `another-one`, and press "Set password" and then "Sign in with it". Sign in as `ann@example.com`, choose Spring giving, and send her row. Do the same for Bo, Cy and Di.
8. **Close the round.** Sign out, and sign in as yourself again. Choose Spring giving, and press "Close now" and then "Close and count".
9. **Read the awards.** The page shows these figures, and "Download" saves them as a spreadsheet.

   | Cause | Award | Plain average |
   |-|-|-|
   | Food bank | $450.00 | $390.00 |
   | Shelter | $400.00 | $330.00 |
   | Choir | $150.00 | $280.00 |

Di gave everything to the choir, which lifted its average to $280. Its award is $150, which is the most that any other member gave it.

Press Ctrl-C to stop the server. To start again from nothing, delete data/.

## Running your own rounds
**Members.** The board invites members under People. Anyone can also create an account and ask to join, but they see nothing until the board lets them in on that screen. The board can disable someone who has left. Admins give out roles, and any admin can demote or disable another.

**Drafts.** A round has from 2 to 40 causes, and a fund of 0.01 to a billion in one of seven currencies. Only the board sees it until it's opened. The draft has three more choices, which all start off:
- A cause's *limit* is the most that it can use. Nobody can propose more, and it's never awarded more.
- The *smallest grant* is the least that's worth giving. Members give each cause nothing, or at least that much. A cause whose share still comes out smaller is dropped, and its money is passed on to the others, if their limits let them take it.
- With *Whole amounts*, members propose whole dollars, or units of the round's currency, and the awards are rounded to those.

**While a round is open,** members can replace or withdraw their proposals, and only each one's latest counts. Several rounds may be open at once. An open round's fund, causes and choices can't be changed. To mend a mistake, cancel the round and copy it to a new draft, where members will have to propose again.

**Closing.** A round closes by itself at its closing time, which has to be at least 48 hours away when you open it. You can move that time later, or earlier if that still leaves 48 hours. "Close now" works once there are at least five proposals, and as many as there are members, counting unused invitations. If time runs out with fewer than five, there's no result. The round keeps the proposals that it has, and takes no more until you give it a new closing time.

**Email.** Members get an email when a round is first opened, when its closing time changes and when its awards are in. The board gets one when a round runs out of time. Nobody gets one when a round is canceled, or when someone asks to join or is let in. Someone who hasn't accepted their invitation gets none of these.

NOTES.md has the exact rules.

## What a board should know
### Awards that may surprise you
**A cause can get less than every member proposed for it.** Say that $1,000 is divided among six causes. Each of five members gives the first cause 500, and 125 each to four of the other five, and each member leaves out a different one. The first cause is awarded 375, and the others 125 each.

When nothing is dropped or rounded, the awards are the medians. Once money is passed on, or the awards are rounded, two things that are true of the medians may not be true of the awards.
- **No median is more than someone proposed, but an award can be.** Say that the fund is $1,000 and the smallest grant is $200. Two members propose 500/300/200/0, and the others 500/500/0/0, 400/300/0/300 and 400/600/0/0. The last cause is dropped, and the awards are 473.68/315.79/210.53/0, though nobody gave the third more than 200.
- **A bluff doesn't bring the medians closer to what a member wants, but it may bring the awards closer.** If the member who wants 500/500/0/0 sends 0/0/0/1000 instead, the last two causes are both dropped, and the awards are 571.43/428.57/0/0.

### What a result can give away
Nobody is shown another member's proposal, but no minimum keeps each one private.
- A result gives the medians, and a median or an award may equal an amount that someone proposed. With two causes, they may be one member's whole proposal, though they don't say whose. The marks on a result, such as "too little backing", follow from its plan and its amounts, and tell no more than those do.
- The averages give each cause's total. So members who pool what they proposed learn the sum of the rest, and all but one of them can work out the last proposal to within a few cents. The smaller the round, the less that takes.
- If a cause's average is nothing, or the whole fund, everyone gave it that or very nearly.
- A round with Whole amounts has one way left to award cents. An earlier release let such a round take proposals with cents, and those still stand. If every proposal at closing is the same one of those, it's the result, and its cents show that everyone sent just that division.
- The number of proposals is live, so someone who watches it may tell who has just proposed.
- A printed result has the reader's own proposal on it, though the download doesn't. So pass around the download, and not a printout.

### What you have to trust
**Everyone on the board is trusted to keep the list of members honest, and one of them alone is enough to abuse it.** They could invite made-up members and propose as them, or disable real ones. A disabled member's proposal still counts, though they no longer count as a member, so this can also close a round early, before some members have had their say. It could swing a result, or single out a real member's proposal, and the app can't tell. Someone who is given a second account in mid-round counts twice, even if the first is disabled.

**Whoever runs the server is trusted too.** Proposals are hidden from the app's users, and not from someone who can read the server's disk. The server's log has no amounts, but it shows which account proposed in which round, and when.

**Restoring data from before a closing closes that round again,** at once if its time has passed, and members get a second email about its awards. If a proposal was sent after the backup was made, comparing the two sets of averages can give it away.

## What's proved
To say that something is *proved* means that Stet has checked it for every possible input, and not only for examples. The files in parentheses have the exact statements.

**The medians and the averages,** for any proposals (share/phantoms.stet, share/averages.stet):
- Each median is the middle of its cause's proposals and the phantoms. Every cause has the same phantoms, to within a cent, and the causes that are listed first get that cent.
- The medians total the fund, and none is more than someone proposed for its cause.
- If everyone submits the same division, those are the medians.
- The averages total the fund, and each is less than a cent from the exact one.

**The awards,** for any proposals that the round allows, with Whole amounts on or off (share/grants.stet, share/rounding.stet):
- They total the fund, and none is above its cause's limit.
- None is between nothing and the smallest grant, unless the other funded causes couldn't take the whole fund.
- A cause that everyone gave nothing gets nothing.
- If everyone submits the same division, that is the result.

**Passing money on,** before any rounding to whole amounts (share/grants.stet):
- A cause is dropped only if its median is under the smallest grant. Which of those causes are dropped is only tested.
- Every cause that stays gets at least its median. They share the fund in proportion to their medians, to within a cent, except that each stops at its limit.
- When nothing is dropped, the awards are the medians.

**Whole amounts** (share/terms.stet, share/rounding.stet, src/plan.stet, src/state.stet, src/closing.stet):
- No proposal with cents is accepted.
- No award has cents, unless everyone submitted the same division and it had cents. So if even one proposal is whole, all the awards are.
- Rounding moves no award by as much as a dollar. Which causes get the odd dollars is only tested.
- Such a round isn't opened if there are cents in its fund, in a limit that's under the fund, or in a smallest grant that's over a dollar.

**Your proposal** (src/proposals.stet, src/state.stet):
- Only a member can send one. You have at most one in a round, and only you can change it, while the round is open and before its closing time.
- It's accepted just if it comes in time, divides the whole fund, keeps to the limits, the smallest grant and Whole amounts, and isn't from an out-of-date screen.
- A screen is out of date if you've sent or withdrawn a proposal since it was shown. That the server notices the withdrawal is only tested.
- Sending puts your new amounts in place of your old ones, and withdrawing removes only the proposal that you were shown. Neither touches another proposal, and a refusal changes nothing.
- In any round that you can see, the server tells you whether you have a proposal, and gives you its saved amounts.

**Rounds** (src/rounds.stet, src/drafts.stet, src/plan.stet, src/schedule.stet, src/state.stet):
- An applicant is shown no round, a member all but the drafts, and the board all of them. Each has its saved terms, stage and number of proposals.
- Only the board changes a round, except that one can close or run out of time by itself. Drafting, opening, rescheduling, closing or canceling one changes no other.
- A draft is saved as it was sent or copied. It's opened only if its causes' names differ, and it passes the check of its limits and smallest grant. Which spellings count as one name, and that this check is right, are only tested.
- An opened round keeps its fund, causes, limits, smallest grant and Whole amounts. One that has ended never changes.
- A closing time is within a year. It's at least 48 hours away when a round is opened, when the time is moved earlier, and when a round that ran out of time is given more.
- If the board keeps to the rules here, from a screen that's up to date, its request to open, reschedule, close or cancel a round is carried out.

**Closing** (src/closing.stet, src/state.stet):
- A result counts each of its round's proposals once, and no others. Its awards are rounded just if the round has Whole amounts.
- A round closes only with five or more proposals. When the closing job finds that its time has come, it closes the round if it has five, and otherwise marks it as having too few.
- A round closes early only with at least as many proposals as members, counting the invited but not applicants or the disabled. That doesn't mean that every member has proposed, since a proposal still counts after its member has left. That Close now doesn't count too many members is only tested.

**Invitations** (src/state.stet): only the board can record who sent an invitation, and each of them can name only themselves. The other rules about invitations are only tested.

**Privacy** (src/secrecy.stet, src/main.stet):
- Apart from a round's result, the server's answers to you don't depend on what anyone else proposed, or on which of the others proposed. That covers reading rounds, drafts, your proposal and your name and role, and changing a proposal, a draft or a round.
- Those changes don't copy a proposal, or who sent it, into a round or a name. That isn't proved of closing a round, which has to read the proposals. There the privacy proof covers only the answer to Close now.
- Only three functions can look inside a proposal: the one that gives you your own, the one that closes a round, and the one that checks each change.

Where the proofs stop:
- They're about the server. What the page shows and sends is only tested.
- They take each person's role as given. Who may let people in, disable them or give them roles is only tested.
- They trust Stet's store, and its sign-in to say who is calling.
- They don't rule out a request that panics, or is stopped for taking too long.
- They cover this version's changes to the data, and not what another version saved. The rules in src/state.stet are also checked before each change is saved.
- The privacy proof covers only the requests that it lists, so a new one has to be added to it. It leaves out the People screen, signing in, the closing job, mail, how long an answer takes, and what can be worked out from a result.

## What's only tested
The rest is *tested*, which means that it has been tried on examples, many of them drawn at random. Some tests compare the app with a *plain model*, which is a second, simpler program that follows the same rule.

**The method:**
- The medians are within a cent of the published method's in real numbers, and bluffing doesn't bring them closer to what a member wants. An odd cent of a median or an average goes to the cause that came nearest to it, and a tie between averages goes to the first. These tests draw funds of up to a billion, and up to 40 causes.
- Causes are looked at in the right order, one whose share has been lifted to the smallest grant stays, and an award's odd cent goes to the right cause. share/grants.tests compares the awards with a plain model.
- An odd dollar goes to the cause that came nearest to it, and in a tie to the first. share/rounding.tests compares that with a plain model.
- A round without Whole amounts opens just if no limit is under its smallest grant and some proposal is possible. share/terms.tests compares that with trying every proposal, for funds of up to 20 cents and up to four causes.

**Privacy and access:**
- The requests that the privacy proof leaves out, such as those for people and signing in, don't give away what was proposed or by whom, or a result before closing. These tests find a new request by themselves.
- A result doesn't say whose proposal was whose, an email says nothing of the proposals, and only the board sees email addresses.
- Only the board can work on drafts, and a draft's form isn't saved with a cause listed twice.
- Only those who are allowed to can let people in, disable them or give them roles, and none of that is done from an out-of-date list.
- Someone's unused invitations are withdrawn when they're disabled or demoted, no others are, and whoever does it is told how many. src/invitations.tests compares this with a plain model.

**Email:**
- Members are emailed each closing time, and never one that has been replaced. A letter that the mail relay already has can't be called back. The 48 hours run from the board's change, so a relay that's down shortens the notice by email.
- A letter about a round waits however long the relay is down, and goes within three hours of its return if it still applies. This is tried on outages of up to five years. Mail with a code or a link to choose a password doesn't wait like that.

**Saved data:**
- The closing job runs on time, and proposals and results survive races, crashes and restarts. src/routes.tests compares the whole server with a plain model. The races are tried in only a few orders each.
- What an earlier release saved still stands. A result from three proposals stays, though a round that was open then takes five. Rounds from before there were limits keep their results and close by their medians, and those from before Whole amounts keep their cents. An earlier proposal with cents still counts, and a round that was opened with a cause listed twice goes on.

**The page:**
- A round's sums, and an applicant's name and address, aren't cut off. These are measured in Chromium, at ten widths from 320 to 1,280 pixels.
- The accounts, the wording of the emails, and everything that the page shows or sends are only tested. That includes the marks on a result, and the example above.

## Putting it online
Stet's pages are experimental, and `stet doc KNOWN.pages` lists their known bugs.

Closing a round of 20,000 proposals, with 40 causes and the largest fund, took 7 seconds on a busy machine, and other writes wait for it. The server stops a request after 10 seconds of computing, so try a larger round before you rely on it.

For a hosting service, run `stet release --verify --target x86_64-linux-gnu` and then `stet deploy docker`, which adds a Dockerfile and out/backup. Ship everything in out/, and give it these settings. `stet doc DEPLOY BACKUPS` has the rest.
- HOST=0.0.0.0 serves other machines, and PORT is 8080 by default. HOSTS lists the names that people call it by, separated by commas, such as notes.example.com or a router's nas.lan or nas.fritz.box. The server refuses any other, apart from an address or a local name such as localhost.
- STET_BEHIND_PROXY=https says that a proxy in front of it handles TLS. With no proxy, as on a local network, set it to `none`. Passwords and cookies then travel unencrypted.
- DATA is the folder that it saves in, which has to be on a disk that lasts. After the first start, set DATA_THERE=1, so that it won't start empty if that disk is missing. Back it up with `out/backup --from FOLDER --to NEW_FOLDER`, and never with cp. Before you restore a backup, read "What you have to trust" above.
- ADMIN_EMAIL and ADMIN_PASSWORD add an admin. Use an address that's yours, since its mail can reset the password. If no admin can sign in, a new address adds another.
- SMTP is the mail relay's HOST:PORT, and SMTP_LOGIN is user:password@HOST if it needs a login. MAIL_FROM is the sender's address, and SITE_URL is where a mail's links lead.

## Changing it
Start reading at share/phantoms.stet, share/grants.stet and share/rounding.stet for the method, and share/terms.stet for what a round allows. src/state.stet has the data and its rules, and src/access.stet says who may see what. The page is in site/. AGENTS.md says where each rule's tests are, and what to keep in mind.

    stet prove --thorough && stet test --thorough --scripts    # what a change has to pass
    stet accept                                                # after a saved type changes

If you add `--watch` to `stet run`, the page follows your edits, and is at http://127.0.0.1:8081. The links in printed emails still say 8080, so change that number when you open one.

### Stet's parts
The page uses the starter's look, data_table, sortable, dialog, menus, toasts, tooltips, relative_time, avatar and icons. The charts are drawn by hand, since there's no part for them. The proposal form isn't a data_table grid, because that edits one cell at a time, and here every cause has a slider and a field on show.
