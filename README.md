# Giving Split

A cooperative divides its charity fund by the medians of its members' private proposals. The board lists causes and a sum, each member divides that sum, and at closing the awards are worked out by *moving phantoms* and charted beside the plain averages. The screen "How it works" lets anyone play with the method. NOTES.md has the rules, and the open questions.

## Starting it
It's written in Stet. Its tests and `stet run --watch` need Node 22.15 or later.

    ADMIN_EMAIL=you@example.com ADMIN_PASSWORD=choose-one stet run --watch

Open http://127.0.0.1:8081, sign in, and draft a round. Invite members under People, or let in those who have asked to join. With no mail settings, each email is printed instead. A round needs three proposals to have a result. Admins give roles, and can demote or disable each other.

    stet prove --thorough && stet test --thorough --scripts    # what a change has to pass
    stet accept                                                # after a saved type changes

Start reading at share/phantoms.stet for the method, src/state.stet for the data and its rules, and src/access.stet for who may see what. The page is in site/.

## What's proved
- **The method, for any set of proposals.** Each award is the median of its cause's proposals and the phantoms, just before or just after one and the same step of the ladder, which is at most a cent. The awards total the fund. No cause gets more than someone proposed for it, so one that everyone gave nothing gets nothing. If all the proposals are the same, that is the result.
- **Every change to the saved data.** Only a member has a proposal, they have at most one in a round, and only they change it. It divides the whole fund, and changes only while its round is open and before its closing time. Only the board changes a round, except that one can close or stall once its time has come. An opened round keeps its fund and causes, and one that has ended never changes. A round is closed only with three or more proposals, and its saved awards and averages each total the fund.
- **Privacy.** Changing the amounts in another member's saved proposal makes no difference to the replies about a round or about your own proposal. The compiler also checks that only three functions can look inside a proposal: the one that gives you your own, the one that closes a round, and the rules.

The proofs are about calls that return, and they trust Stet's store and sign-in.

## What's only tested
- That the proposal which is saved is the one that was sent last, and that closing counts just that round's proposals. That the saved result equals a recount is checked at every closing.
- That the awards are within a cent of the published method's in real numbers, which cause gets an odd cent, and that bluffing doesn't bring the awards closer to what a member wants.
- That each average is within a cent of the exact one.
- That no other route gives a proposal away, that a result doesn't say whose was whose, and who may see a draft or a round.
- That fair requests succeed, that rounds close on time, the emails, the accounts, and everything that the page shows.

Proposals are hidden from the app's users, and not from whoever can read the server's disk.

## Stet's parts
The page uses the starter's look, data_table, sortable, dialog, menus, toasts, relative_time, avatar and icons. The charts are drawn by hand, since there's no part for them. The proposal form isn't a data_table grid, because that edits one cell at a time, and here every cause has a slider and a field on show.

## Putting it online
Stet's pages are experimental, and `stet doc KNOWN.pages` lists their known bugs.

For a hosting service, run `stet release --verify --target x86_64-linux-gnu` and then `stet deploy docker`, which adds a Dockerfile and out/backup. Ship everything in out/, and give it these settings. `stet doc DEPLOY BACKUPS` has the rest.
- HOST=0.0.0.0 serves other machines, and PORT is 8080 by default. HOSTS lists the names that people call it by, separated by commas, such as notes.example.com or a router's nas.lan or nas.fritz.box. The server refuses any other, apart from an address or a local name such as localhost.
- STET_BEHIND_PROXY=https says that a proxy in front of it handles TLS. With no proxy, as on a local network, set it to `none`. Passwords and cookies then travel unencrypted.
- DATA is the folder that it saves in, which has to be on a disk that lasts. After the first start, set DATA_THERE=1, so that it won't start empty if that disk is missing. Back it up with `out/backup --from FOLDER --to NEW_FOLDER`, and never with cp.
- ADMIN_EMAIL and ADMIN_PASSWORD add an admin. Use an address that's yours, since its mail can reset the password. If no admin can sign in, a new address adds another.
- SMTP is the mail relay's HOST:PORT, and SMTP_LOGIN is user:password@HOST if it needs a login. MAIL_FROM is the sender's address, and SITE_URL is where a mail's links lead.
