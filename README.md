# Who Pays When Someone Cancels

A cost sheet for a group trip. The organizer enters each cost with the last day that it can be canceled, and friends join by a link. A cost locks in when that day ends, in the trip's time zone. Whoever leaves still owes their share of what's locked in, until a newcomer whom the organizer has approved takes their place. Everyone sees what leaving would cost today, when that goes up, who has paid what, and the trip's history.

The organizer records what people have paid suppliers, and people record and confirm what they've paid each other. From those the app makes a plan of who is to pay whom. Someone who has gone still has a page with their own part of it.

If a trip is put off or brought forward, the organizer moves it in one step, in Settings. Its end and its costs' last days move with it, apart from costs that are already locked in.

    stet run --watch    # serves it at http://127.0.0.1:8081, and prints the sign-up codes that it would mail
    stet prove
    stet test --scripts

That needs Node 22.15 or later, and the tests need Chromium and Python 3. To try a built server with no mail relay, set SMTP=log.

The app keeps the books, and doesn't move money or send reminders. It has these limits:
- **A refund to collect is a guess until the real refund is recorded.** If a cost's total falls below what's been paid toward it, the app puts the excess on those who paid more than their share, in order of first joining. The supplier may pay back someone else, and the plan can change when the organizer records that. If the total goes back up first, as when a newcomer joins, the money counts as paid again.
- **A refund to collect has no deadline.** It stays after its cost's last day has passed, though the supplier may no longer pay it.
- **Money that's recorded twice can count twice,** as when its sender and its receiver each record it. The app doesn't warn of that, and the mend is a payment the other way.
- **A guest doesn't confirm the trip's dates,** only their share, its locked part and whose place they'd take. So someone on a stale screen can join a trip that has just been moved.
- **A new organizer isn't asked.** They can't leave until they've passed the job on.
- **The organizer is trusted with payments,** except those that they send. They record what anyone has paid a supplier, themselves included, and can make a payment between two others count. They could also hand the job to a second account of their own, which could then confirm theirs.
- **The organizer is trusted with costs and dates.** They can backdate a cost, remove a locked one and enter it again, or move the trip's end, with nobody's consent and no days of grace. The history shows what they did.
- **Someone who has gone can change the plan.** Money that they record as received counts at once, and their new lines may name someone whom they hadn't been shown. That can change other people's lines too. The history shows that payment.
- **A second account can still join while nobody is in line,** since that needs no approval. It releases nobody, but it takes a share and sees the sheet, and nobody can see whose it is or remove it.
- **A plain look-alike address gets no warning.** The organizer is warned of a request whose address has a character outside ASCII, but not of one with "rn" for "m", or "1" for "l".
- **Letters that only look alike count as different.** So "Cy" with a Cyrillic "С" gets no number beside "Cy". Nor does a name that mixes the two directions of writing, and is drawn like another whose words are in a different order.
- **A server's clock that ran fast can cost a traveler money.** Whoever leaves meanwhile is held to the costs that it locked early. Once it's put right, nobody else can leave until those costs have really locked, and by then they owe their share of them too, and of any others that have locked since.

## What's proved and what's tested
The numbers are those of the rules in NOTES.md. What someone *owes* is their share of the costs, whatever they've paid, and their *balance* is that less what they've paid. A rule is known in one of four ways:
- **Always:** it's proved for every change that the server can save, including any that's added later. It's checked too.
- **Proved:** it's proved for the code that does that job today.
- **Checked:** the server tests it on every save, and saves nothing if it's broken.
- **Tested:** only tests cover it.

These gaps apply to every rule below:
- **Nothing is proved about the page,** or that each figure and name reaches the right place on it. That's tested.
- **The proofs about money start from a list of payments.** That the list has all of a trip's saved payments is tested. They also need the trip to list each of its people once, and it's proved that today's code keeps it so.
- **Which day it is in the trip's time zone** is tested.
- **Most proofs say what can't happen.** That a fair request is accepted and saved is tested.
- The proofs are about calls that return, and trust Stet's store and sign-in. They say nothing of how long a reply takes.

| Leaving and joining | How we know |
|-|-|
| 1. A leaver keeps their share of each locked cost, and of no other | Always |
| A leaver waits in line if they owe something, and not otherwise | Proved |
| 2. A departure raises nobody's share of a locked cost | Always |
| 3. A newcomer releases just the first in line. A leaver who waits goes to the end, and the rest keep their order | Always |
| The line has just those who are waiting, with no ties. A newcomer takes over each of the first one's shares, to the cent | Proved |
| 4. A leaver owes exactly the price that they confirmed | Proved for the price that the page sends, and there's no other way to leave. Asking again after a change is tested |
| 4. A guest joins only on the figures, and in the place, that they confirmed | Proved for the terms that the page sends. Asking again after a change is tested |
| 5. What someone owes never goes up while they wait | Always. Their balance can still change |
| If nothing else changes, the listed rises give the exact price of leaving on every day to come | Proved |
| Anyone going but the organizer may leave at today's price, unless the trip is over or the clock has been set back | Proved. Telling that it's been set back is tested |
| 8. Nobody joins or leaves for another, and a new trip has only whoever planned it | Always |
| 8. Nobody holds two places | Proved, and verified again as a saved trip is loaded |
| 13. A newcomer releases nobody without the organizer's approval | Always |
| Only a guest makes their request, and only the organizer answers it. It goes when they join, the link is replaced or the trip is deleted | Always. The limit of 50 is tested |
| 13. Neither asking nor answering changes what anyone owes. Asking adds no line of history, and asking again changes nothing | Proved |

| Costs, dates and history | How we know |
|-|-|
| 6. A cost's shares add up to it, to the cent, and none is negative. Those who are going pay within a cent of each other, and only they and those in line pay | Proved |
| 7. A locked cost isn't raised or given another last day | Always. The organizer can still remove it and enter a dearer one |
| 9. Only the organizer deletes a trip, or edits its details, costs, link, old totals or what suppliers were paid | Always |
| 9. The organizer is going | Checked |
| 10. A trip's time zone and currency never change, and its history isn't rewritten | Always |
| 11. Each change adds one line of history, with the date and who made it | Always. That it goes at the end is checked, and what it says is tested |
| 21. Moving a trip changes nobody's share, balance or turn | Proved |
| A move's new first day is today or later. The trip's end and each open cost move as far, and no cost locks or reopens. Choosing the same first day changes nothing | Proved |
| 22. A refused move changes nothing | Proved. Which cost the refusal names is tested |

| Payments | How we know |
|-|-|
| 15. Following the plan brings every balance to zero, but the organizer's to what suppliers are due | Proved, for a trip with no old totals. Each call also checks that the balances add up |
| 15. Paying all or part of a line changes no other line's amount | Proved. The order of the lines is tested |
| A cost's refunds come to what was overpaid. Those who joined first come first, and nobody collects more than they paid over their share | Proved |
| 16. Only a payment's receiver, or an organizer who didn't send it, makes it count, and it's then final. Only they and its sender record or cancel it, and each step adds a line of history | Always. That it's saved as it was typed, and the limit of 500, are tested |
| A balance counts just the confirmed payments, once each | Proved |
| 17. No payment, to a person or a supplier, changes anyone's share, price of leaving or turn | Proved |
| Recording what someone has paid a supplier changes no other such figure | Proved |
| 18. No rise in what's been paid takes it past a cost's total, and a cost with anything paid toward it isn't removed | Checked |
| 19. A trip isn't deleted while anyone else has a place, a balance, a refund or an unconfirmed payment | Always |
| 20. An old total can only be cleared | Checked. It's proved that clearing one leaves the others alone |

| Names and privacy | How we know |
|-|-|
| 12. No two people on a trip are shown under the same name | Proved only as the server compares names. Which spellings it treats as the same is tested, and letters that only look alike count as different |
| 24. No name reorders anything beside it, or has the page's marks for "you" and "left" | Tested |
| The organizer is warned of a request whose address isn't plain ASCII | Tested |
| A namesake gets the lowest free number, and keeps that name on the trip for good | Tested |
| 14. Only the organizer sees another person's email address, and only from a request for that trip | Proved for the list of requests. That no other reply has an address is tested |
| Only someone who has joined a trip, even if they've since left, or who has its link can open any of it | Proved |
| Without the link, a stranger is answered as if the trip didn't exist | Proved for the 15 ways to read a trip, which src/privacy.stet lists by hand. Tested for tries at changing one |
| Without the link, someone who has left and isn't in line sees only the trip's name, place and dates, and their own money | Proved that they're refused the rest of the trip, and that they get only their own lines of the plan. That they get only their own balance, refunds and payments is tested. Their lines can name a newcomer, and depend on what others have paid |
| 23. Recording a payment tells someone who has gone nothing about who has joined, beyond their own page | Proved only for refusals: for anyone whom their page doesn't offer, joined or not, they get the same one, and nothing is saved. Whom it offers is tested. A payment that's accepted can bring a new name onto their page |
| A link doesn't show who else is going, or what anyone has paid | Tested. It does show the organizer's name, how many are going and who is first in line, and whoever joins by it sees the whole trip |

Tests read the page's figures back, and cover stale screens, ended sessions, races, lost replies, crashes, strangers and a clock that's set back. Others play generated histories, on the sheet and on the real server, and compare each person's shares, price of leaving, rises, turn, request, name, balance, refunds and plan with a plain model. Some draw what can happen to an open screen before a press, put unruly names on every screen, or look for anything cut off in a table, from 340 pixels wide. The privacy tests play a scene twice, changing only a secret, and compare what outsiders are sent. The scripts in test/ run the largest trip through the built server, and open two that earlier versions saved. slow/largest_books.py adds 25,000 payments, and is run by hand.

## The code
- src/sheet.stet and its parts work out the shares, and have the proofs. Start there. src/sheet_fairness.stet states the rules that each edit of a sheet is proved to keep.
- src/books.stet works out the balances, from each cost's bill (src/bill.stet) and the payments. src/repayment.stet turns balances into a plan.
- src/state.stet and src/trip_rules.stet say what's saved and how it may change. src/access.stet says who may do what.
- src/moving.stet moves a trip to new dates, and works out what the form shows first.
- src/requests.stet has guests' requests for a place, and src/roster.stet tells apart people who share a name.
- share/names.stet says how a name is drawn, on the page and in the server's refusals.
- src/routes.stet lists the files of queries and mutations, which the screens in site/src/ call.

The page uses Stet's look, data tables, pagination, dialogs, toasts, combobox, avatars and icons. It leaves out widgets/tabs, since each of a trip's sections has its own address and so is a link. Stet has no chart, so the staircase of prices is drawn by hand.

## Putting it online
Stet's pages are experimental, and `stet doc KNOWN.pages` lists their known bugs.

A trip from before there were payments keeps each person's old total, and has no plan until its organizer clears those. Back up before you deploy over such data, since the earlier release won't start on what this one saves. The release from before trips could be moved refuses this one's data too.

For a hosting service, run `stet release --verify --target x86_64-linux-gnu` and then `stet deploy docker`, which adds a Dockerfile and out/backup. Ship everything in out/, and give it these settings. `stet doc DEPLOY BACKUPS` has the rest.
- HOST=0.0.0.0 serves other machines, and PORT is 8080 by default. HOSTS lists the names that people call it by, separated by commas, such as notes.example.com or a router's nas.lan or nas.fritz.box. The server refuses any other, apart from an address or a local name such as localhost.
- STET_BEHIND_PROXY=https says that a proxy in front of it handles TLS. With no proxy, as on a local network, set it to `none`. Passwords and cookies then travel unencrypted.
- DATA is the folder that it saves in, which has to be on a disk that lasts. After the first start, set DATA_THERE=1, so that it won't start empty if that disk is missing. Back it up with `out/backup --from FOLDER --to NEW_FOLDER`, and never with cp.
- SMTP is the mail relay's HOST:PORT, and SMTP_LOGIN is user:password@HOST if it needs a login. MAIL_FROM is the sender's address, and SITE_URL is where a mail's links lead.
