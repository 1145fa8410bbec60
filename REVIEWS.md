# Reviews

## 2027-01-08, of commit 8195f15
Two small bugs. I found no wrong award, no lost proposal, and no screen or route that shows another member's proposal.

### Bugs
1. **On a phone, a long fund is printed over the figure beside it.**
   - Input: open a round of 1,000,000 Swiss francs with a smallest grant of 300,000, and view it in Chromium at 390 pixels wide, open or closed.
   - Right answer: both can be read, since they're the terms that a member proposes by, and NOTES.md allows a fund of up to a billion in this currency.
   - What it did: the end of "CHF 1,000,000.00" and the start of "CHF 300,000.00" are drawn on top of each other, and the page is 418 pixels wide. A fund of CHF 25,000 already runs into a smallest grant of CHF 500. $1,500,000 just fits.
2. **A round can still be opened with a cause listed twice, if the list comes from an early release.**
   - Input: with commit 5ea076f, save a draft and a closed round whose causes include "Food bank" and "Food&nbsp;&nbsp;bank" (two spaces). Start today's server on that data. Open the draft, or copy the closed round and open the copy, without saving its form.
   - Right answer: a refusal. NOTES.md says that a round's causes have names that "differ by more than case, spacing or hidden marks", and the same plan as a new draft gets "That cause is already listed."
   - What it did: both were opened, so members would split their backing between two entries for one cause.

### For the owner to decide
Each of these is as README.md or NOTES.md has it, or follows from the method, but could hurt someone. I ran each. The fund is $1,000, and there are five proposals.
1. **Whole amounts can award cents, and then gives away every proposal.** With three causes, everyone presses Split evenly and sends. Their pages say "The awards will be in whole amounts", but the awards are 333.34/333.33/333.33. That breaks the ticket's first "must hold", and tells each member what all the others sent. It's the first question in NOTES.md.
2. **Close now can shut out a member who hasn't proposed.** Five of six members propose, and closing is refused. One of the five is disabled, as when they leave, and now it closes, though the sixth still had two days. The board can also disable the sixth, close the round, and enable them again.
3. **A bluff can pay once there's a smallest grant.** README.md's example is right. The member who wants 500/500/0/0 gets 473.68/315.79/210.53/0 by saying so, and 571.43/428.57/0/0 by sending 0/0/0/1000. So one extreme proposal took all $210.53 from the third cause.
4. **A cause that most members backed with the smallest grant can get nothing.** That grant is 300, with no limits. Three send 400/300/300/0, and two 400/300/0/300. The awards are 571.43/428.57/0/0.
5. **A cause can get less than every member proposed for it.** There are six causes. Everyone gives the first 500, and 125 each to four of the others, each leaving out a different one. The first gets 375. That's the ladder's true answer, but neither README.md nor "How it works" warns of it.
6. **A result can be one member's whole proposal.** Two send 1000/0, two 0/1000, and one 512.34/487.66. The awards are 512.34/487.66. The averages, 502.47/497.53, would also let the other four work it out.
7. **Whole amounts can't be used on a fund with cents.** A draft for $1,000.50 is saved, but won't open. It's the second question in NOTES.md.

### What I tried
- **The count, on the built server.** 1,222 drawn rounds had 5 to 17 members sending at once, 2 to 40 causes, funds from a few cents to a billion, limits, smallest grants and many ties. Their medians, awards and averages all matched a model in exact fractions that I wrote from NOTES.md. Of those, 89 dropped a cause and 609 were rounded. Another 278 drafts were refused, just those for which no proposal was possible. The results were the same after a `kill -9`.
- **Size.** With 40 causes and a billion, Close now took 1.5 seconds for 20,000 members, and 3.3 for 40,000. A plan with every text at its longest, in emoji, was saved, edited and opened.
- **Accounts.** A stranger and a member on routes that aren't theirs, a repeated request, and two people with one request key. Inviting someone who has an account or outranks the sender, an expired invitation, and a reset link for an invitation whose sender was then disabled. Two people in one browser, and a session that ends on a proposal's page.
- **Mail and upgrades.** A relay that refused or put off up to 20 of 61 addresses, where the rest still got their letters. A new ADMIN_EMAIL at a restart. Data from commit 5ea076f, with a draft, an open round, a closed one and an unused invitation.
- **The page, in scenes and in Chromium.** Sums with commas, points, spaces and signs, and closing times across a change of clocks. Two editors of one draft, and dialogs left open while their round or proposal changed. A reload, a lost reply, being offline, and a proposal that arrives just after closing. Names like `=1+1` and `<b>` in the chart and the download, sorting the table, and 200 random steps on each of five screens.

I didn't try a damaged data folder or a restored backup. Rounds closed by themselves only in scenes, and not on the built server.
