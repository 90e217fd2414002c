# Reviews

All five bugs below have since been fixed, and the owner has settled all twelve questions as the program works.

## 2027-01-08, of commit 263cd21
I read the server and the page, and found three bugs, all in what the page shows or asks. I found no lost data, no panic, and no wrong share, balance or plan on the server.

What I tried:
- **On the built server:** strangers, a call from another site, odd ids, pages, zones and dates, and a payment repeated before and after a restart. Six people made some 24,000 random tries at once, after which the balances came to what suppliers were due, and a restart changed nothing. In slow/largest_books.py the slowest call took 0.5 s.
- **On the page:** midnight during a move, an edit and a departure; double clicks and taps; Back; a move while offline or with "The plan" half edited; a replaced link and a deleted trip; amounts such as "1,200" and "12,50"; and odd names.

Unless it says otherwise, each case starts on March 3, 2027, on a trip from March 20 to 27. ann organizes, and bo and cy have joined. They share a locked chalet of $900 and an open van of $300.

### Bugs, worst first
**1. A joiner can be shown under another traveler's name, and can garble the amounts in the plan.**
- Input: someone signs up by the form as `\u{202e}ob` (a right-to-left override, and then "ob"), and joins by the link. That needs no approval while nobody is in line. ann records that they paid $900 for the chalet.
- Right answer: by rule 12, no two people are shown under the same name, and the plan's amounts can be read. This is the fault that the ticket "A leaver can't replace themselves" asked to have mended: a debt or a payment can pass for another person's.
- What it did, in pictures from Chromium: two people are "bo", with no number, under Going, Balances and Cost by cost. With ten people on the trip, a line of $120.00 reads "is to pay 00.021$ bo", and Suppliers has "00.009$ bo". A name that only ends in that character, `Di\u{202e}`, turns $178.57 into "Di75.871$".
- These names give a pair that looks the same too: `cy\u{2800}` (a blank Braille cell) is a second "cy", though NOTES.md says that invisible characters don't count. "ann (you)" is a second "ann (you)" on ann's screen. Once bo has left, "bo (left)" is a second column of that name in Cost by cost.

**2. One press can leave at a price that has changed since the screen was opened.** It takes a rare order of events.
- Input: on March 1, bo opens the leave screen, which says $0.00, and keeps it open. ann makes him the organizer. On March 3 he hands the job back from another device, and then presses "Leave at this price" once on the first screen.
- Right answer: by SPEC.md and rule 4, that press is stopped, and he confirms again.
- What it did: the screen said $300.00, without its warning "It was $0.00 when you opened this screen". The one press left, owing $300.

**3. A trip that ends a year or more after it starts is shown with the wrong dates.**
- Input: ann sets the last day to March 27, 2028, for a long trip or by mistyping the year.
- Right answer: March 20, 2027 to March 27, 2028.
- What it did: the trip's banner says "Mar 20 – Mar 27, 2028", which reads as one week in 2028.

### For the owner to decide
I tried each of these. README.md or NOTES.md allows all but the last, and each could hurt someone.
1. **Should someone who has gone be able to make a payment count alone?** With both costs open, cy paid ann $100 and left for free. Di then joined, and paid for the chalet. cy's page named only ann. He recorded a made-up $1,000 from her, which counted at once. His page then named Di, and the plan changed for everyone: bo was to pay his $400 to ann and not to Di, and all that Di was to get now came from cy. So the harm goes beyond the name that NOTES.md's second open question mentions.
2. **Should a move take locked costs with it?** The ticket says that the costs' last days move. After a move of six months, the chalet stayed locked. If midnight locks a cost while the form is open, its line just changes to "Stays at Mar 2", and the next press saves.
3. **Should joining need approval while nobody is in line?** With no van, a second account joined, and then it and bo left. bo owed $225 and not $300, and $225 of the chalet rested on an account that nobody can trace or remove.
4. **Should the new organizer have to agree?** With no van, and only the two of them going, ann handed the job to bo on the chalet's last day, and left for free. He then had all $900, and was refused when he tried to leave.
5. **Should a locked cost that's removed and entered again still hold its leavers?** After bo left, doing so let him off, and took ann and cy from $450 to $600 each.
6. **Should the app warn of money that's recorded twice?** With no van, and the chalet paid by ann, she and bo each recorded his $300, and she confirmed his. Both counted, for good, and the plan then had cy pay bo $300.
7. **Should a refund to collect outlast a newcomer?** On a trip with only open flights, each had paid their own $200. bo left, and was told to collect $200. Di joined before that was recorded. The refund went, and she was to pay him $200, so he could be paid twice.
8. **Should a clock that was set back keep people on a trip?** After bo left and the clock went back two days, cy was quoted $0, and was refused when he tried to leave.
9. **Should a quick second tap count as confirming again?** Just after midnight the screen still said $0. A tap was refused, and another 150 ms later left at $300. A double click, or Enter twice, is stopped. I don't count it as a bug, since the button moved between the taps in each layout that I measured, and the test's tap followed it.

## 2027-01-08, a second review, of commit 4d68a0a
I looked where the review above didn't, and found two more bugs, and another way to its bug 2. I found no lost data, no panic, and no wrong share, balance or plan. The numbers go on from those above, and the cases start in the same way.

What I tried:
- **Accounts:** changing and resetting a password with another session open, using a reset link twice, and odd email addresses.
- **The saved data:** five kills while four people recorded payments, after which every answered payment was there, with its line of history. A second server on the same folder refused to start, and so did one whose journal was cut short, damaged or missing. A folder reached through a link worked.
- **The page:** phones, long names and large amounts; German, French and Indian number formats; old names of time zones, and a zone that's typed but not chosen; someone else's change under an open dialog; a held Enter; markup in a name; and odd addresses.
- **Size:** with 50 people, 100 costs and 20 pages open in Chromium, a new payment showed within 0.4 s.
- **Not tried:** out/backup and the Dockerfile, since this machine lacks the tool that `stet deploy docker` needs. `stet release` passed, but couldn't verify for a like reason.

### Bugs, worst first
**4. A request for a place can show a friend's email address, though it comes from another mailbox.** So a leaver can still be replaced by their own second account.
- Input: only ann and bo share the chalet, and he leaves at $450. Their friend di asks for the place, as di@example.com. A second account named "di" signs up as `di@ex\u{430}mple.com`, with a Cyrillic "а", and asks too. That takes a direct call of `account/join`, since Chromium's form respells the domain. It also takes a mailbox at the look-alike domain, for which I used SMTP=log.
- Right answer: ann can tell that this isn't di's address, or the sign-up is refused. The address is all that she has to go by, and the ticket "A leaver can't replace themselves" added it so that she could see whose account it is. NOTES.md allows look-alike letters only in names.
- What it did: the code was mailed to `di@xn--exmple-4nf.com`, but in a picture from Chromium ann has two rows that look exactly alike, each "di" and "di@example.com". She approved the second, it joined, and bo owed nothing. `d\u{456}@example.com` is accepted and listed as it was typed too.

**5. "Cost by cost" cuts off ordinary shares, costs' names and the mark for a locked cost.**
- Input: on a trip in Norwegian kroner, the three share a chalet of 37,500, and bo opens "Who pays" on a phone 390 pixels wide. Or eight people share "Hotel Bellevue, Friday", which is locked, and "Hotel Bellevue, Saturday", which isn't, in a window 1920 wide.
- Right answer: each share reads NOK 12,500.00, each name can be read, and Friday has its lock. A traveler sees the whole cost sheet, and only this table gives other people's shares of each cost.
- What it did: each share reads "NOK 12,50…", with no tooltip. So did a share of that size among ten people, in a window 1280 wide. The hotel's rows read "Hotel Bellevue, Fr" and "Hotel Bellevue, Sa", and neither shows a lock, though the chalet's row does. So a locked cost looks open.

**Bug 2 also happens with no handover and no second device.** bo opens the leave screen on March 1, at $0.00, and keeps it open. On March 29, when the trip is over, ann moves it to May 1. His screen then says $400.00 with no warning, and one press leaves at that price.

### For the owner to decide
I tried each of these. README.md or NOTES.md allows them all.

10. **Should a guest confirm again if the trip's dates have changed?** di opened the invitation for March 20 to 27, and lost her connection. ann moved the trip to September 1. di pressed "Join the trip" under the March dates, and once she was back online she had joined the September trip, with $225 locked in. Only her share, its locked part and whose place she'd take are confirmed.
11. **Should a refund that nobody has claimed outlast its cost's last day?** The van was $300 each, and ann had paid all $900. bo left on March 3, and was let off it. On March 6, with the van locked, ann was still told to collect $300 for it. If she didn't cancel his seat by March 4, she bears that alone. The note about the refund gives no deadline.
12. **Should someone in line who owes nothing use up a newcomer?** bo left on March 3, and cy on March 5. ann lowered the chalet to $0.01, so bo owed nothing and cy $150. di joined and released bo, and cy was still held to $100.
