# Who Pays When Someone Cancels

A cost sheet for a group trip. The organizer enters each cost with the last day that it can be canceled, and friends join by a link. A cost locks in when that day ends, in the trip's time zone. Whoever leaves still owes their share of what's locked in, until a newcomer whom the organizer has approved takes their place. Everyone sees what leaving would cost today, when that goes up, who has paid what, and the trip's history.

The organizer records what people have paid suppliers, and people record and confirm what they've paid each other. From those the app makes a plan of who is to pay whom. Someone who has gone still has a page with their own part of it.

If a trip is put off or brought forward, the organizer moves it in one step, in Settings. Its end and its costs' last days move with it, apart from costs that are already locked in.

    stet run --watch    # serves it at http://127.0.0.1:8081, and prints the sign-up codes that it would mail
    stet prove
    stet test --scripts

That needs Node 22.15 or later, and the tests need Chromium and Python 3. To try a built server with no mail relay, set SMTP=log.

The app keeps the books, and doesn't move money or send reminders. It has these limits:
- **A refund to collect is a guess until the real refund is recorded.** If a cost's total falls below what's been paid toward it, the app puts the excess on those who paid more than their share, in order of first joining. The supplier may pay back someone else, and the plan can change when the organizer records that. If the total goes back up first, as when a newcomer joins, the money counts as paid again.
- **The organizer is trusted with payments,** except those that they send. They record what anyone has paid a supplier, themselves included, and can make a payment between two others count. They could also hand the job to a second account of their own, which could then confirm theirs.
- **The organizer is trusted with costs and dates.** They can backdate a cost, remove a locked one and enter it again, or move the trip's end, with nobody's consent and no days of grace. The history shows what they did.
- **Someone who has gone can change their own lines of the plan.** Money that they record as received counts at once, and their new lines may name someone whom they hadn't been shown. The history shows that payment.
- **A second account can still join while nobody is in line,** since that needs no approval. It releases nobody, but it takes a share and sees the sheet, and nobody can see whose it is or remove it.
- **A server's clock that ran fast can cost a traveler money.** Whoever leaves meanwhile is held to the costs that it locked early. Once it's put right, nobody else can leave until those costs have really locked, and by then they owe their share of them too, and of any others that have locked since.

## What's proved and what's tested
NOTES.md has the rules, by these numbers. "Checked" means that the server tests the rule on every save, and saves nothing if it's broken. "For every mutation" includes any that's added later.

| Rule | How we know |
|-|-|
| 1. A leaver keeps their share of each locked cost, and of no other | Proved for every mutation, and checked |
| A leaver joins the line just when they owe something | Proved for `Sheet.leave` |
| 2. A departure raises nobody's share of a locked cost | Proved for every mutation, and checked |
| 3. A newcomer releases just the first in line, a leaver who waits goes to its end, and the rest keep their order | Proved for every mutation, and checked. It's also proved that the line has just those who are waiting, in turn, that no two turns are equal, and that the newcomer takes over each share to the cent |
| 4. Nobody leaves unless they then owe exactly the price that they confirmed | Proved for `leaving.leave`, the only mutation that may call `Sheet.leave`. That the page sends the price which it showed, and asks again after a change, is only tested |
| A guest joins only on the figures, and in the place, that they confirmed | Proved for `joining.join`, with the same limit |
| 5. What someone owes never goes up while they wait | Proved for every mutation, and checked |
| 6. A cost's shares add up to it, to the cent. None is negative, those who are going pay within a cent of each other, and nobody without a place has one | Proved for any trip, since its organizer is going |
| 7. A locked cost isn't raised or moved | Proved for every mutation, and checked. That doesn't stop the organizer from removing it and entering a dearer one |
| 8. Nobody joins or leaves for another, and a new trip has only whoever planned it | Proved for every mutation, and checked |
| 8. Nobody holds two places | Proved for every edit of a sheet, and tested as a saved one is loaded |
| 9. Only the organizer deletes a trip, or edits its plan, costs, link, old totals or what suppliers were paid | Proved for every mutation, and checked |
| 9. The organizer is going | Checked |
| 10. A trip's time zone and currency never change, and its history isn't rewritten | Proved for every mutation, and checked |
| 11. Each change adds one line of history, with that day's date and the caller's name | Proved for every mutation, and checked. That it goes at the end is only checked, and that it describes the change is only tested |
| 12. No two people on a trip are shown under the same name | Proved for a trip's `Roster`. Which spellings count as the same, that the number is the lowest free one, and that every screen uses the roster are only tested |
| Someone keeps their name on a trip for good | Only tested. It rests on two things that are proved for every mutation, and checked: no account is renamed, and a trip's list of people only grows at its end |
| 13. A newcomer releases nobody unless their request for that trip is approved | Proved for every mutation, and checked |
| Only its guest makes a request, only the organizer answers it, and it goes when they join, the link is replaced or the trip is deleted | Proved for every mutation, and checked. The limit of 50 is only tested |
| 13. Neither asking nor answering changes what anyone owes | Proved for `requests.ask` and `requests.answer`. So is that asking adds no line of history, that asking again changes nothing, and that a new answer adds one line |
| 14. Only a trip's organizer is sent an address, and only from a request for that trip | Proved for `requests.list`, and for `access.requests`, the only function that gives out a saved address. That no other reply has one is only tested, by playing a scene in two worlds |
| 15. Following the plan brings every balance to zero, and the organizer's to what suppliers are due | Proved for `Books.plan`, which checks on every call that the balances add up. It's proved that they do if the trip lists each person once, including all who have a place or a payment, and that today's mutations keep it so |
| 15. Paying all or part of a line changes no other | Proved for the amount between every two people. That the lines are listed in order, and reach the page with the right names, is only tested |
| Nobody is sent to collect more than they paid over their share, and a cost's refunds come to its excess | Proved for a `Bill`, as is that those who joined first come first |
| 16. Only a payment's receiver, or an organizer who didn't send it, makes it count, and it's then final. Nobody but those and its sender records or cancels it, and each step adds a line of history | Proved for every mutation, and checked. It's also proved that a balance counts just the confirmed payments, once each. That a payment is saved as it was typed, and the limit of 500, are only tested |
| 17. No payment changes anyone's share, price of leaving or turn | Proved for recording, confirming and canceling one, and for `suppliers.set_paid`, which also changes no other figure |
| 18. No rise overpays a supplier, and a cost with anything paid toward it stays | Checked |
| 19. A trip isn't deleted while anyone else has a place, a balance, a refund or an unconfirmed payment | Proved for every mutation, and checked |
| 20. An old total can only be cleared | Checked. It's proved that `shares.clear_total` leaves the others alone |
| 21. Moving a trip changes nobody's share, balance or turn | Proved for `moving.move`: it changes only dates and the history, and no share, turn or balance depends on those. For balances, that takes a trip that lists each person once, as in rule 15 |
| A move takes the trip's end and each open cost as far as its first day, which is today or later, and locks or reopens no cost. Choosing the same first day changes nothing | Proved for `moving.move`. That a fair move is accepted, which cost a refusal names, and the dates on the form and in the history are only tested |
| 22. A refused move changes nothing | Proved for `moving.move` |
| 23. Recording a payment tells someone who has gone nothing about who has joined, beyond their own page | It's proved that they get one fixed refusal for anyone whom their page doesn't offer, joined or not, and that nothing is saved. That it offers just those in their own lines and payments is only tested. Nothing is said of how long a reply takes |
| If nothing else changes, the listed rises give the exact price of leaving on every day to come | Proved for `Sheet.rises`, and for the quote that `standing_of` makes from it. That the queries pass that the caller and today's date is only tested |
| A traveler other than the organizer can leave at today's price, unless the trip is over or the clock has been set back | Proved. Telling that it's been set back is only tested, and so is that other fair requests are accepted |
| A saved trip opens only for someone who has joined it or has its link | Proved for the functions in src/access.stet, the only ones through which a query or a mutation can open one |
| Without the link, a stranger is answered as if the trip didn't exist, and someone who has left and isn't in line is told only that, apart from their own money | Proved for the 15 queries that take a trip's id, which src/privacy.stet lists by hand. Three of them answer someone who has left. It's proved that they get only their own lines of the plan. That they get only their own balance, refunds, payments and the names in those is only tested |
| Neither of them learns who is going, or what others have paid, from a link, their list of trips or a mutation other than joining | Only tested, by playing a scene in two worlds. A leaver's own lines and refunds do depend on what others have paid |

The proofs are about calls that return, and trust Stet's store and sign-in. Nothing is proved about the page, or about which day it is in a time zone. Tests read the page's figures back, and cover stale screens, ended sessions, races, lost replies, crashes, strangers and a clock that's set back. Others play generated histories, on the sheet and on the real server, and compare each person's shares, price of leaving, rises, turn, request, name, balance, refunds and plan with a plain model. The scripts in test/ run the largest trip through the built server, and open two that earlier versions saved. slow/largest_books.py adds 25,000 payments, and is run by hand.

## The code
- src/sheet.stet and its parts work out the shares, and have the proofs. Start there. src/sheet_fairness.stet states the rules that each edit of a sheet is proved to keep.
- src/books.stet works out the balances, from each cost's bill (src/bill.stet) and the payments. src/settlement.stet turns balances into a plan.
- src/state.stet and src/trip_rules.stet say what's saved and how it may change. src/access.stet says who may do what.
- src/moving.stet moves a trip to new dates, and works out what the form shows first.
- src/requests.stet has guests' requests for a place, and src/roster.stet tells apart people who share a name.
- src/routes.stet lists the files of queries and mutations, which the screens in site/src/ call.

The page uses Stet's look, data tables, pagination, dialogs, toasts, combobox, avatars and icons. It leaves out widgets/tabs, since each of a trip's sections has its own address and so is a link. Stet has no chart, so the staircase of prices is drawn by hand.

## Putting it online
Stet's pages are experimental, and `stet doc KNOWN.pages` lists their known bugs.

A trip from before there were payments keeps each person's old total, and has no plan until its organizer clears those. Back up before you deploy over such data, since the earlier release won't start on what this one saves. The release from before trips could be moved refuses this one's data too.

For a hosting service, run `stet release --verify --target x86_64-linux-gnu` and then `stet deploy docker`, which adds a Dockerfile and out/backup. Ship everything in out/, and give it these settings. `stet doc DEPLOY BACKUPS` has the rest.
- HOST=0.0.0.0 serves other machines, and PORT is 8080 by default. HOSTS lists the names that people call it by, separated by commas, such as notes.example.com or a router's nas.lan or nas.fritz.box. The server refuses any other, apart from an address or a local name such as localhost.
- STET_BEHIND_PROXY=https says that a proxy in front of it handles TLS. With no proxy, as on a local network, set it to `none`. Passwords and cookies then travel unencrypted.
- DATA is the folder that it saves in, which has to be on a disk that lasts. After the first start, set DATA_THERE=1, so that it won't start empty if that disk is missing. Back it up with `out/backup --from FOLDER --to NEW_FOLDER`, and never with cp.
- SMTP is the mail relay's HOST:PORT, and SMTP_LOGIN is user:password@HOST if it needs a login. MAIL_FROM is the sender's address, and SITE_URL is where a mail's links lead.
