# Who Pays When Someone Cancels

This web app is a cost sheet for a group trip, which stays fair when someone drops out. The organizer enters each cost with the last day that it can be canceled, and friends join by a link. A cost locks in when that day ends, in the trip's time zone. Whoever leaves still owes their share of what's locked in, until a newcomer whom the organizer has approved takes their place. Everyone sees what leaving would cost today, when that goes up, who has paid what, and the trip's history.

The organizer records what people have paid suppliers, and people record and confirm what they've paid each other. From those the app makes a *plan* of who is to pay whom. Someone who has gone still has a page with their own part of it.

If a trip is put off or brought forward, the organizer moves it in one step, in Settings. Its end and its costs' last days move by the same number of days, apart from costs that are already locked in.

## Try it
You need Stet, and Node 22.15 or later. Start the app from this folder:

    stet run

It serves http://127.0.0.1:8080, and saves in the folder data/. It sends no mail, and prints each sign-up code in the terminal instead, under "Your code to join".

This example has three people, so use a different browser or profile for each, or sign out and in between their turns. Its dates are far off, so you'll see the same figures whenever you try it.

1. **Ann signs up.** Open that address and press "Create an account". Enter ann@example.com, the name Ann and the password `a-password`, and press "Join". Enter the code from the terminal, and press "Join" again.
2. **She plans a trip.** Press "Plan a trip". Name it Ski week, from March 20 to March 27, 2999, keep the US dollar and the time zone, and press "Create trip".
3. **She adds two costs,** with "Add a cost". The first is a Chalet of 900, whose last day to cancel is January 1, 2020, so it's locked in at once. The second is a Van of 300, whose last day is March 4, 2999. The page says "$1,200.00 in all, with $900.00 locked in".
4. **Bo joins.** Ann presses "Invite friends", and copies the link. Bo opens it, and signs up as she did, with bo@example.com. His share would be $600.00, of which $450.00 is locked in. He presses "Join the trip".
5. **Bo leaves.** He presses "I can't make it", and sees that leaving today costs him $450.00, which rises to $600.00 on Mar 5, 2999. He presses "Leave at this price". He's now held to $450.00, and is No. 1 in line. Ann has the whole van, so her share is $750.00.
6. **Cy replaces him.** Cy opens the same link, and signs up with cy@example.com. He would take over from Bo, with a share of $600.00, of which $450.00 is locked in. He presses "Ask for this place", Ann presses "Approve" on the trip's first screen, and Cy presses "Join the trip".
7. **Bo is free.** His page says "You've left this trip, and you owe none of its costs." Under "Who pays", Ann and Cy each have a share of $600.00, and the plan says "Cy is to pay Ann $600.00".

## What's proved and what's tested
`stet prove` proves the claims, and `stet test --scripts` runs the tests, which need Chromium and Python 3.

In short, it's proved that no change the server saves can raise anyone's share of a locked cost by a departure, release people out of turn, or raise what someone owes while they wait. The sums for shares, balances and the plan are proved too. What the page shows is only tested.

The numbers below are those of the rules in NOTES.md. What someone *owes* is their share of the costs, whatever they've paid, and their *balance* is that less what they've paid. We know a rule in one of four ways:
- It **always holds** if it's proved for every change that the server can save, including any that's added later. Such a rule is checked too.
- It's **proved** if it's proved for the code that does that job today.
- It's **checked** if the server tests it on every save, and saves nothing if it's broken.
- It's **only tested** if nothing but tests covers it.

These gaps apply to every rule below:
- Nothing is proved about the page, or that each figure and name reaches the right place on it. That's only tested.
- The proofs about money start from a list of payments. That the list has all of a trip's saved payments is only tested. They also need the trip to list each of its people once, and it's proved that today's code keeps it so.
- Which day it is in the trip's time zone is only tested.
- Most proofs say what can't happen. That a fair request is accepted and saved is only tested.
- The proofs are about calls that return, and trust Stet's store and sign-in. They say nothing of how long a reply takes.

### Leaving and joining
These always hold:
- A leaver keeps their share of each locked cost, and of no other (rule 1).
- A departure raises nobody's share of a locked cost (rule 2).
- A newcomer releases just the first in line. A leaver who waits goes to the end, and the rest keep their order (rule 3).
- What someone owes never goes up while they wait (rule 5). Their balance can still change.
- Nobody joins or leaves for another, and a new trip has only whoever planned it (rule 8).
- A newcomer releases nobody without the organizer's approval (rule 13).
- Only a guest makes their request, and only the organizer answers it. It goes when they join, the link is replaced or the trip is deleted. The limit of 50 requests is only tested.

These are proved:
- A leaver waits in line if they owe something, and not otherwise.
- The line has just those who are waiting, with no ties. A newcomer takes over each of the first one's shares, to the cent.
- A leaver owes exactly the price that their page sends, and there's no other way to leave. A guest joins only on the figures, and in the place, that their page sends (rule 4). That the page asks again after a change is only tested.
- If nothing else changes, the listed rises give the exact price of leaving on every day to come.
- Anyone going but the organizer may leave at today's price, unless the trip is over or the clock has been set back. Telling that it's been set back is only tested.
- Nobody holds two places (rule 8). That's verified again as a saved trip is loaded.
- Neither asking nor answering changes what anyone owes (rule 13). Asking adds no line of history, and asking again changes nothing.

### Costs, dates and history
These always hold:
- A locked cost isn't raised or given another last day (rule 7). The organizer can still remove it and enter a dearer one.
- Only the organizer deletes a trip, or edits its details, costs, link, old totals or what suppliers were paid (rule 9). That the organizer is going is checked, and not proved.
- A trip's time zone and currency never change, and its history isn't rewritten (rule 10).
- Each change adds one line of history, with the date and who made it (rule 11). That it goes at the end is checked, and what it says is only tested.

These are proved:
- A cost's shares add up to it, to the cent, and none is negative (rule 6). Those who are going pay within a cent of each other, and only they and those in line pay.
- Moving a trip changes nobody's share, balance or turn (rule 21).
- A move's new first day is today or later. The trip's end and each open cost move as far, and no cost locks or reopens. Choosing the same first day changes nothing.
- A refused move changes nothing (rule 22). Which cost the refusal names is only tested.

### Payments
These always hold:
- Only a payment's receiver, or an organizer who didn't send it, makes it count, and it's then final (rule 16). Only they and its sender record or cancel it, and each step adds a line of history. That it's saved as it was typed, and the limit of 500, are only tested.
- A trip isn't deleted while anyone but its organizer has a place, a balance, a refund or an unconfirmed payment (rule 19).

These are proved:
- On a trip with no old totals, following the plan brings every balance to zero, but the organizer's to what suppliers are due (rule 15). Each call also checks that the balances add up.
- Paying all or part of a line of the plan changes no other line's amount (rule 15). The order of the lines is only tested.
- A cost's refunds come to what was overpaid. Those who joined first come first, and nobody collects more than they paid over their share.
- A balance counts just the confirmed payments, once each.
- No payment, to a person or a supplier, changes anyone's share, price of leaving or turn (rule 17).
- Recording what someone has paid a supplier changes no other such figure, and clearing an old total leaves the others alone.

These are checked, and not proved:
- No rise in what's been paid takes it past a cost's total, and a cost with anything paid toward it isn't removed (rule 18).
- An old total, from before there were payments, can only be cleared (rule 20).

### Names and privacy
These are proved:
- No two people on a trip are shown under the same name, as the server compares names (rule 12). Which spellings it treats as the same is only tested, and letters that only look alike count as different.
- The list of requests gives an email address only to the organizer, and only from a request for that trip (rule 14). That no other reply has an address is only tested.
- Only someone who has joined a trip, even if they've since left, or who has its link can open any of it.
- Without the link, a stranger is answered as if the trip didn't exist. The proof covers the 15 ways to read a trip, which src/privacy.stet lists by hand. Tries at changing one are only tested.
- Without the link, someone who has left and isn't in line is refused all but the trip's name, place and dates and the queries about money, and gets only their own lines of the plan. That they get only their own balance, refunds and payments is only tested. Their lines can name a newcomer, and depend on what others have paid.
- If someone who has gone records a payment with anyone whom their page doesn't offer, they get the same refusal whether or not that person has joined, and nothing is saved (rule 23). Whom the page offers is only tested, and a payment that's accepted can bring a new name onto it.

These are only tested:
- No name reorders anything beside it (rule 24), or has the page's marks for "you" and "left".
- The organizer is warned of a request whose address isn't plain ASCII.
- A namesake gets the lowest free number, and keeps that name on the trip for good.
- A link doesn't show who else is going, or what anyone has paid. It does show the organizer's name, how many are going and who is first in line, and whoever joins by it sees the whole trip.

### What the tests do
Tests read the page's figures back, including those of the example above, and cover stale screens, ended sessions, races, lost replies, crashes, strangers and a clock that's set back. Others play generated histories, on the sheet and on the real server, and compare each person's shares, price of leaving, rises, turn, request, name, balance, refunds and plan with a plain model. Some draw what can happen to an open screen before a press, put unruly names on every screen, or look for anything cut off in a table, from 340 pixels wide.

The privacy tests play a scene twice, changing only a secret, and compare what outsiders are sent. The scripts in test/ run the largest trip through the built server, and open two that earlier versions saved. slow/largest_books.py adds 25,000 payments, and is run by hand.

## Limits
The app keeps the books, and doesn't move money or send reminders. It also has these limits:
- **A refund to collect is a guess until the real refund is recorded.** If a cost's total falls below what's been paid toward it, the app puts the excess on those who paid more than their share, in order of first joining. The supplier may pay back someone else, and the plan can change when the organizer records that. If the total goes back up first, as when a newcomer joins, the money counts as paid again.
- **A refund to collect has no deadline.** It stays after its cost's last day has passed, though the supplier may no longer pay it.
- **Money that's recorded twice can count twice,** as when its sender and its receiver each record it. That makes two payments, the app doesn't warn of it, and the mend is a payment the other way.
- **A guest doesn't confirm the trip's dates,** only their share, its locked part and whose place they'd take. So someone on a stale screen can join a trip that has just been moved.
- **A new organizer isn't asked.** They can't leave until they've passed the job on.
- **The organizer is trusted with payments,** except those that they send. They record what anyone has paid a supplier, themselves included, and can make a payment between two others count. They could also hand the job to a second account of their own, which could then confirm theirs.
- **The organizer is trusted with costs and dates.** They can backdate a cost, remove a locked one and enter it again, or move the trip's end, with nobody's consent and no days of grace. The history shows what they did.
- **Someone who has gone can change the plan.** Money that they record as received counts at once, and their new lines may name someone whom they hadn't been shown. That can change other people's lines too. The history shows that payment.
- **A second account can still join while nobody is in line,** since that needs no approval. It releases nobody, but it takes a share and sees the sheet, and nobody can see whose it is or remove it.
- **A plain look-alike address gets no warning.** The organizer is warned of a request whose address has a character outside ASCII, but not of one with "rn" for "m", or "1" for "l".
- **Letters that only look alike count as different.** So "Cy" with a Cyrillic "С" gets no number beside "Cy". Nor does a name that mixes the two directions of writing, and is drawn like another whose words are in a different order.
- **A server's clock that ran fast can cost a traveler money.** Whoever leaves meanwhile is held to the costs that it locked early. Once it's put right, nobody else can leave until those costs have really locked, and by then they owe their share of them too, and of any others that have locked since.

## The code
The server is in src/, and the page is in site/src/. As you work on them, `stet run --watch` serves the app at http://127.0.0.1:8081, and takes each edit.
- src/sheet.stet and its parts work out the shares, and have the proofs. Start there. src/sheet_fairness.stet states the rules that each edit of a sheet is proved to keep.
- src/books.stet works out the balances, from each cost's bill (src/bill.stet) and the payments. src/repayment.stet works out who is to pay whom, and src/settling.stet sends that to the page.
- src/state.stet says what's saved, and src/state_rules.stet says how it may change. That file leads from each rule's number to its check, and src/trip_rules.stet has the checks about one trip.
- src/access.stet says who may do what.
- src/moving.stet moves a trip to new dates, and works out what the form shows first.
- src/requests.stet has guests' requests for a place, and src/roster.stet tells apart people who share a name.
- share/names.stet says how a name is compared and drawn, on the page and on the server.
- src/routes.stet lists the files of queries and mutations, which the screens call. site/src/confirming.stet has someone confirm again after a change.
- A feature's tests are in a file such as src/leaving.tests, and those that open the page are in src/leaving_page.tests. src/scenes/ has the trips, people and steps that they share.

The page uses two words in more than one sense, and the code tells them apart. A trip's name, place and dates are its `Plan`, while the plan of who is to pay whom is a list of `Repayment`s. A line of history is an `Event`, and the line that leavers wait in is `Sheet.line`.

The page uses Stet's look, data tables, pagination, dialogs, toasts, combobox, avatars and icons. It leaves out widgets/tabs, since each of a trip's sections has its own address and so is a link. Stet has no chart, so the staircase of prices is drawn by hand.

## Putting it online
Stet's support for web pages is experimental, and has known bugs.

A trip from before there were payments keeps each person's old total, and has no plan until its organizer clears those. Back up before you deploy over such data, since the earlier release won't start on what this one saves. The release from before trips could be moved refuses this one's data too.

For a hosting service, run `stet release --verify --target x86_64-linux-gnu` and then `stet deploy docker`, which adds a Dockerfile and out/backup. Ship everything in out/, and give it these settings.
- HOST=0.0.0.0 serves other machines, and PORT is 8080 by default. HOSTS lists the names that people call it by, separated by commas, such as notes.example.com or a router's nas.lan or nas.fritz.box. The server refuses any other, apart from an address or a local name such as localhost.
- STET_BEHIND_PROXY=https says that a proxy in front of it handles TLS. With no proxy, as on a local network, set it to `none`. Passwords and cookies then travel unencrypted.
- DATA is the folder that it saves in, which has to be on a disk that lasts. After the first start, set DATA_THERE=1, so that it won't start empty if that disk is missing. Back it up with `out/backup --from FOLDER --to NEW_FOLDER`, and never with cp.
- SMTP is the mail relay's HOST:PORT, and SMTP_LOGIN is user:password@HOST if it needs a login. MAIL_FROM is the sender's address, and SITE_URL is where a mail's links lead. To try a built server with no mail relay, set SMTP=log.
