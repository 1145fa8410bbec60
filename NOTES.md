# Notes

A dollar here stands for one unit of the round's currency.

## Rules that always hold
Who may see and do what:
- A **visitor** can read how the method works, and ask to join.
- An **applicant** has asked to join, and sees nothing of the cooperative until the board lets them in.
- A **member** sees each round that has been opened, with its terms, how many proposals it has, their own proposal, and the result.
- The **board** are members who also draft, open, reschedule, close and cancel rounds, and let in, invite and disable members.
- An **admin** is on the board, and also gives out roles.

Proposals:
1. Nobody is shown another member's proposal, not even the board or an admin. README.md says what a result can give away.
2. Only a member can send a proposal, and only they can change or withdraw it, while its round is open and before its closing time.
3. Each member has at most one proposal in a round, which is their latest. A request that was held up never undoes a later proposal or withdrawal.
4. A proposal divides the whole fund among the round's causes, to the cent. Each amount is nothing, or from the round's *smallest grant* up to its cause's *limit*, where the board has set those. In a round with *Whole amounts*, none has cents.

Rounds:

5. Only the board changes a round, except that one closes by itself when its time comes.
6. No cause is listed twice in a draft as it's saved from its form, or in a round as it's opened. Names that differ only by case, spacing or hidden marks are the same name.
7. A round is opened only if no limit is under its smallest grant, and some proposal could keep to rule 4. With Whole amounts, there must also be no cents in its fund, in a limit that's under the fund, or in a smallest grant that's over a dollar.
8. Once a round is opened, its fund, causes, limits, smallest grant and Whole amounts never change, and it's never deleted. Once it's closed or canceled, nothing about it changes.
9. A closing time is within a year. It's at least 48 hours away when a round is opened, when one that ran out of time is given more, and when the time is moved earlier.
10. A round closes ahead of its time only with at least as many proposals as members. That number includes the board, admins and unused invitations, even expired ones, but not applicants or disabled people. Only the two numbers are compared, and a proposal still counts after its member has left, there and in the result.
11. There's no result before closing, and no new one comes from fewer than five proposals.

Awards:

12. The *medians* are the moving-phantom medians of the proposals that stood at closing, to the cent. The phantoms are the *ladder* of Freeman and Schmidt-Kraepelin: for n proposals there are n + 1, a nth of the fund apart, which rise at one speed and count as nothing while they're below zero.
13. The causes with a median above nothing are *in*, and share the fund in proportion to their medians. One that would pass its limit stops there, and the others share the excess in the same way. Each is looked at once, from the smallest median up, and in a tie the one that's listed last comes first. It's *dropped* if its exact share is under the smallest grant, unless the others that are still in couldn't take the whole fund within their limits. The shares are worked out again after each drop, and the last ones are the awards to the cent. When nothing is dropped, those are the medians.
14. With Whole amounts, and only then, the awards to the cent are rounded to dollars, which moves none by as much as a dollar. Whole proposals always give whole awards. The medians and the averages stay to the cent.
15. In any rounding, each amount is rounded down, and the odd cents or dollars go one each to the causes that came nearest to another, in a tie to the one that's listed first.
16. No award is above its cause's limit. None is between nothing and the smallest grant, unless the other funded causes couldn't take the whole fund.
17. The awards total the fund, to the cent. So do the averages beside them, which are plain.
18. A cause that everyone gave nothing gets nothing.
19. If everyone submits the same division, that is the result, and it isn't rounded.

Invitations and mail:

20. Nobody gets in by an invitation whose sender has since been disabled or given a lower role. Each unused one is withdrawn then, and enabling or promoting the sender brings none back. One that was sent again belongs to its latest sender.
21. However long mail is down, members get each letter about a round that still applies, within a few hours of the relay's return. The exception is one that the relay refuses outright.

Earlier data:

22. These rules judge each new change, and whatever an earlier release saved stands, even where they would now refuse it. So a proposal with cents in a round with Whole amounts counts as it was sent, until it's withdrawn or replaced by a whole one. An invitation with no recorded sender belongs to nobody, and stays.

## Other rules that a user would notice
Drafts and rounds:
- A limit or a smallest grant is blank, for none, or from 0.01 to a billion.
- Everyone who sees a round sees its limits and smallest grant, and is told if it has Whole amounts.
- A draft that breaks rule 7 can still be saved, and opening it gives the first reason: a repeated cause, then cents in the fund, the smallest grant or a limit, and then terms that can't be met.
- Where rule 6 refuses a draft, saving marks the first cause that repeats an earlier one, and opening names the first that a later one repeats. Those can be different causes.
- A copy of a round has the whole plan, even a cause that's listed twice, but no proposals.
- The board's unsaved form for a round is kept on the device until it's saved or canceled, or they sign out.

Proposing:
- A blank amount counts as nothing. An entry that isn't an amount has to be mended before the proposal can be scaled or sent.
- An amount that breaks rule 4 is marked at its field, for its cents before anything else, and the proposal can't be sent. The server's refusal names the first such cause. An earlier proposal with cents is shown as the one that counts, and is marked only once its member changes an amount.
- A slider stops at its cause's limit. Split evenly and Scale to fit stop each cause there too, and share the excess among the others that they're filling. What those can't take is left to give, and an amount that comes out under the smallest grant is marked. Scale to fit also works on amounts that add up, if one is over its limit or has cents that the round doesn't take.
- With Whole amounts, the form says to use them, and a slider rounds down to one. Split evenly and Scale to fit work to the cent, and then round to dollars by rule 15.
- Amounts that haven't been sent aren't kept on the device, so the page asks before they're left, though a phone may not at a reload.
- A proposal that's sent from an out-of-date screen doesn't replace a newer one until its member says so.
- Members see how many have proposed, as it changes, but not who. Having taken part is no secret that we promise to keep.

Results:
- When the awards differ from the medians, the result gives the medians, and the order in which the causes were listed. When a cause was dropped, it says how much was passed on, which is the total of the dropped causes' medians.
- With Whole amounts, the rounded amounts are the awards wherever those are shown, and the result says that they were rounded, even if none moved. Rounding isn't money passed on, so a cause whose award rounds down to nothing isn't marked as dropped.
- The chart, the table and the download mark a cause that was dropped, was awarded its limit, was kept under the smallest grant, or had too little backing. They go by the amounts that are shown, so a cause that was spared and then lifted to the smallest grant isn't marked as under it. Too little backing is a median of nothing with an average of at least a cent. No mark says how many backed a cause.
- The download's columns are Cause, Award, Plain average, Currency, Limit, Median and Note.
- A closed round's page gives the date on which it closed, with the time beneath, in the reader's time zone.
- Someone who is let in later sees the earlier results too.

People:
- Letting someone in, turning them down, disabling or enabling them or giving them a role is refused if their entry has changed since it was shown.
- Whoever disables or demotes someone is first told how many of that person's invitations will go, if any, counting expired ones. Any that are sent after that go too, and don't hold up the change.

Mail:
- A letter that has waited no longer applies if its round isn't at the stage that it tells of, or its reader has been disabled or has lost the role that it's for. One that the relay refused outright, or that an earlier release gave up on, is tried again if the server starts within 30 days.
- An email about an open round gives the closing time that stands when it's sent, in UTC. So several that were held up may all give the same one.

Narrow screens:
- Every sum that a round allows, and each applicant's name and address, can be read in full on a screen of 320 pixels or more, without scrolling sideways. If the columns of a result's table don't all fit, its rows are shown as cards.
