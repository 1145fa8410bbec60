# Giving Split

A cooperative divides its charity fund by the medians of its members' private proposals. The board lists causes and a sum, and may give each cause a *limit* and the round a *smallest grant*. Each member divides the sum, and at closing the medians are worked out by *moving phantoms*. A cause whose share is too small is dropped, and its money is passed on to the others, up to their limits. If the board checks *Whole amounts*, the awards are then rounded to whole dollars, or units of the round's currency. They're charted beside the plain averages. The screen "How it works" lets anyone play with the method. NOTES.md has the rules.

## Starting it
It's written in Stet. Its tests and `stet run --watch` need Node 22.15 or later.

    ADMIN_EMAIL=you@example.com ADMIN_PASSWORD=choose-one stet run --watch

Open http://127.0.0.1:8081, sign in, and draft a round. Invite members under People, or let in those who have asked to join. With no mail settings, each email is printed instead. A round needs five proposals to have a result, and at least 48 hours when it's opened. Admins give roles, and can demote or disable each other.

    stet prove --thorough && stet test --thorough --scripts    # what a change has to pass
    stet accept                                                # after a saved type changes

Start reading at share/phantoms.stet, share/grants.stet and share/rounding.stet for the method, src/state.stet for the data and its rules, and src/access.stet for who may see what. The page is in site/.

## Which promises stop at the medians
When nothing is dropped or rounded, the awards are the medians. Once money is passed on, or the awards are rounded, two things that are true of the medians may not be true of the awards.
- **No median is more than someone proposed, but an award can be.** Say that the fund is $1,000 and the smallest grant is $200. Two members propose 500/300/200/0, and the others 500/500/0/0, 400/300/0/300 and 400/600/0/0. The last cause is dropped, and the awards are 473.68/315.79/210.53/0, though nobody gave the third more than 200.
- **A bluff doesn't bring the medians closer to what a member wants, but it may bring the awards closer.** If the member who wants 500/500/0/0 sends 0/0/0/1000 instead, the last two causes are both dropped, and the awards are 571.43/428.57/0/0.

## What a result can give away
Nobody is shown another member's proposal, but no minimum keeps each one private.
- A result gives the medians, and a median or an award may equal an amount that someone proposed. With two causes, they may be one member's whole proposal, though they don't say whose. The marks on a result, such as "too little backing", follow from its plan and its amounts, and tell no more than those do.
- The averages give each cause's total. So members who pool what they proposed learn the sum of the rest, and all but one of them can work out the last proposal to within a few cents. The smaller the round, the less that takes.
- If a cause's average is nothing, or the whole fund, everyone gave it that or very nearly.
- In a round with Whole amounts, a division that everyone submits isn't rounded. So if such a round's awards have cents, everyone who proposed sent just that division. NOTES.md asks whether that should stay.
- The number of proposals is live, so someone who watches it may tell who has just proposed.

**The board is trusted to keep the list of members honest.** Someone on it could invite made-up members and propose as them, or disable real ones before they've proposed. That could swing a result, or single out a real member's proposal, and the app can't tell. Someone who is given a second account in mid-round counts twice, even if the first is disabled.

## What's proved
- **The medians, for any set of proposals** (share/phantoms.stet, share/averages.stet). Each is the median of its cause's proposals and the phantoms, just before or just after one and the same step of the ladder. That step is at most a cent, and the causes take it in the order that they're listed. The medians total the fund. None is more than someone proposed for its cause. If all the proposals are the same, those are the medians. The averages total the fund too, and each is less than a cent from the exact one.
- **The awards before any rounding to whole amounts, for any proposals that keep to the limits and the smallest grant** (share/grants.stet). They total the fund, and none is above its cause's limit. None is between nothing and the smallest grant, unless the other funded causes couldn't take the whole fund. A cause is dropped only if its median is under the smallest grant, and any other gets at least its median. The funded causes get the same multiple of their medians, to within a cent, or else stop at their limits. When nothing is dropped, the awards are the medians. A cause that everyone gave nothing gets nothing, and a division that everyone submits is the result. Just which of the small causes are dropped is only tested.
- **Whole amounts** (share/rounding.stet). No rounded award has cents, and rounding moves none by as much as a dollar. The one exception is a division that everyone submits, which is the result with any cents that it has. The rounded awards still total the fund, and none is above its limit. None is between nothing and the smallest grant, unless the other funded causes couldn't take the whole fund, and a cause that everyone gave nothing gets nothing. All of that is for a round with no cents in its fund, in a limit under the fund or in a smallest grant over a dollar, and no other is opened with Whole amounts. Which causes get the odd dollars is only tested.
- **Your latest proposal is the one that's kept** (src/proposals.stet). Sending saves the amounts that were sent in place of your earlier ones, and withdrawing removes them. Neither touches another proposal, and a refusal changes nothing. For any round that you can see, the server tells you whether you have a proposal, and gives back the saved amounts. A member's proposal is accepted just if it divides the whole fund, keeps to the limits and the smallest grant, comes in time, and passes two checks for an out-of-date screen. One is proved: it names how many they've sent so far, and each proposal that's saved adds one to that. The other, that the screen had their saved amounts, is only tested. A withdrawal removes only the proposal that it names.
- **The count** (src/closing.stet). A saved result has the medians, the awards and the averages for its round's plan and proposals. Each of those counts once, and no other does. The awards go through the rounding just if the round has Whole amounts.
- **Every change to the saved data** (src/state.stet). Only a member can send a proposal, they have at most one in a round, and only they change it. It divides the whole fund, each amount being nothing or from the smallest grant up to its cause's limit, and changes only while its round is open and before its closing time. Only the board changes a round, except that one can close or stall once its time has come. An opened round keeps its fund, causes, limits, smallest grant and Whole amounts, and one that has ended never changes. A first or earlier closing time is at least 48 hours away, and so is a new one after time has run out. A round is closed only with five or more proposals, and only with that count as its result, in which no award is above its limit. Ahead of its time, it also needs as many as there are members, counting the invited but not applicants or the disabled. Only the board can record an invitation's sender, and only as themselves. These rules are also checked at run time, before each change is saved.
- **Rounds** (src/rounds.stet, src/drafts.stet, src/schedule.stet). In the list and by its id, an applicant is sent no round, a member every one but the drafts, and the board all of them, each with its saved plan, stage and number of proposals. The board's fair requests to open, move, close or cancel one are carried out, which includes moving an open round's time later, and a closing time is within a year. A round is opened only if it passes the check of its limits and smallest grant. That this check is right, and that Close now doesn't count too many members, are only tested. When the closing job runs for a round that's due, it closes it, or stalls it if there are fewer than five proposals. A draft is saved as it was sent or copied. Neither that job nor a request to draft, open, move, close or cancel a round changes any other round.
- **Privacy** (src/secrecy.stet). Suppose that someone else's proposal had other amounts, or had come from another member who hasn't proposed. That makes no difference to your answer or refusal from any query about rounds, drafts, your proposal or your account, or from any write to a proposal, a draft or a round. Nor does it change what those writes save about rounds and names, except for the result at closing. The compiler also checks that only three functions can look inside a proposal: the one that gives you your own, the one that closes a round, and the rules.

Where the proofs stop:
- They're about calls that return, so they don't rule out a panic. They trust Stet's store, and its sign-in to say who is calling.
- The rules on saved data are about this program's changes, and not about rows that another version saved.
- The privacy proof covers the exports that it lists, so a new one has to be added to it. It leaves out the closing job, mail, how long a reply takes, and what can be worked out from a result.

## What's only tested
- That the medians are within a cent of the published method's in real numbers, that an odd cent of a median or an average goes to the cause that came nearest to it, that a tie between averages goes to the first, and that bluffing doesn't bring the medians closer to what a member wants. These run on drawn polls, with funds of up to a billion and up to 40 causes.
- That causes are looked at in the right order, that one whose share has been lifted to the smallest grant stays, and where an award's odd cent goes. share/grants.tests compares the awards with a plain model.
- That an odd dollar goes to the cause that came nearest to it, and in a tie to the first. share/rounding.tests compares that with a plain model.
- That a round without Whole amounts opens just if no limit is under its smallest grant and some proposal is possible. share/terms.tests compares that with trying every proposal, for funds of up to 20 cents and up to four causes.
- That the other routes, such as those for people and signing in, don't give away what was proposed or by whom, or a result before closing. These tests find a new route by themselves. Also that a result doesn't say whose proposal was whose, that a letter says nothing of the proposals, and that only the board sees email addresses.
- That only the board can use the drafting routes, that a round's causes have different names, who may let people in, disable them or give roles, and that none of those is done from an out-of-date list.
- That someone's unused invitations are withdrawn when they're disabled or demoted, that no others are, and that whoever does it is told how many. src/invitations.tests compares this with a plain model.
- That members are emailed each closing time, and never one that has been replaced. A letter that the relay already has can't be called back. The 48 hours run from the board's change, so a relay that's down shortens the notice by email.
- That a result from three proposals stays, and that a round which was already open takes five. Also that rounds from before there were limits keep their results, and close by their medians, and that those from before Whole amounts keep their cents.
- That the closing job runs on time, and that proposals and results survive races, crashes and restarts. src/routes.tests compares the whole server with a plain model. The races are tried in only a few orders each.
- The emails, the accounts, and everything that the page shows or sends, including the marks on a result.

Proposals are hidden from the app's users, and not from whoever can read the server's disk. The server's log has no amounts, but it shows which account proposed in which round, and when.

## Stet's parts
The page uses the starter's look, data_table, sortable, dialog, menus, toasts, tooltips, relative_time, avatar and icons. The charts are drawn by hand, since there's no part for them. The proposal form isn't a data_table grid, because that edits one cell at a time, and here every cause has a slider and a field on show.

## Putting it online
Stet's pages are experimental, and `stet doc KNOWN.pages` lists their known bugs.

Closing a round of 20,000 proposals, with 40 causes and the largest fund, took 7 seconds on a busy machine, and other writes wait for it. The server stops a request after 10 seconds of computing, so try a larger round before you rely on it.

For a hosting service, run `stet release --verify --target x86_64-linux-gnu` and then `stet deploy docker`, which adds a Dockerfile and out/backup. Ship everything in out/, and give it these settings. `stet doc DEPLOY BACKUPS` has the rest.
- HOST=0.0.0.0 serves other machines, and PORT is 8080 by default. HOSTS lists the names that people call it by, separated by commas, such as notes.example.com or a router's nas.lan or nas.fritz.box. The server refuses any other, apart from an address or a local name such as localhost.
- STET_BEHIND_PROXY=https says that a proxy in front of it handles TLS. With no proxy, as on a local network, set it to `none`. Passwords and cookies then travel unencrypted.
- DATA is the folder that it saves in, which has to be on a disk that lasts. After the first start, set DATA_THERE=1, so that it won't start empty if that disk is missing. Back it up with `out/backup --from FOLDER --to NEW_FOLDER`, and never with cp.
- ADMIN_EMAIL and ADMIN_PASSWORD add an admin. Use an address that's yours, since its mail can reset the password. If no admin can sign in, a new address adds another.
- SMTP is the mail relay's HOST:PORT, and SMTP_LOGIN is user:password@HOST if it needs a login. MAIL_FROM is the sender's address, and SITE_URL is where a mail's links lead.
