# Who Pays When Someone Cancels

A cost sheet for a group trip. The organizer enters each cost with the last day that it can be canceled, and friends join by a link. A cost locks in when that day ends, in the trip's time zone. Whoever leaves still owes their share of what's locked in, until a newcomer takes their place. Everyone sees what leaving would cost today, when that goes up, who has paid what, and the trip's history.

    stet run --watch    # serves it at http://127.0.0.1:8081, and prints the sign-up codes that it would mail
    stet prove
    stet test --scripts

That needs Node 22.15 or later, and the tests need Chromium and Python 3. To try a built server with no mail relay, set SMTP=log.

The app keeps the books, and doesn't move money or send reminders. It trusts friends not to replace themselves with a second account, though the history would show who did.

## What's proved and what's tested
NOTES.md has the rules, and the questions that the spec left open. "Checked" means that the server tests the rule on every save, and saves nothing if it's broken.

| Rule | How we know |
|-|-|
| A departure changes nobody's share of a locked cost | Proved for `Sheet.leave`. That none rises is also checked |
| Someone who leaves owes exactly that day's price, and if they wait, it's at the end of the line | Proved for `Sheet.leave`, and checked |
| If anyone is waiting, a newcomer releases just the first in line | Proved for `Sheet.join`, and checked |
| A newcomer raises nobody else's share | Proved for `Sheet.join` |
| If nothing else changes, the price of leaving holds until its next rise, and is then at least the figure given | Proved for `Sheet.next_rise`. That it's exactly that figure is only tested |
| A cost's shares add up to it, to the cent | Proved |
| Only the organizer edits a trip's plan, costs, link or payments, and nobody its time zone or currency | Proved for every mutation, and checked |
| A locked cost isn't raised or moved, a leaver's debt never rises, nobody joins or leaves for another, and history isn't rewritten | Checked |
| A changed price has to be confirmed again | Only tested, on the server and on the page |
| A saved trip opens only for someone who has joined it or has its link | Proved for the functions in src/access.stet, the only ones through which a query or a mutation can open one. That each passes them the real caller, and what it then shows, is only tested |

Nothing is proved about the page, or about which day it is in a time zone. Tests read the page's figures back, and cover stale screens, races, lost replies, crashes and strangers. One compares the sheet with a plain model on generated histories.

## The code
- src/sheet.stet and its parts work out the shares, and have the proofs. Start there.
- src/state.stet and src/trip_rules.stet say what's saved and how it may change. src/access.stet says who may do what.
- src/routes.stet lists the files of queries and mutations, which the screens in site/src/ call.

The page uses Stet's look, data tables, dialogs, toasts, combobox, avatars and icons. It leaves out widgets/tabs, since each of a trip's sections has its own address and so is a link. Stet has no chart, so the staircase of prices is drawn by hand.

## Putting it online
Stet's pages are experimental, and `stet doc KNOWN.pages` lists their known bugs.

For a hosting service, run `stet release --verify --target x86_64-linux-gnu` and then `stet deploy docker`, which adds a Dockerfile and out/backup. Ship everything in out/, and give it these settings. `stet doc DEPLOY BACKUPS` has the rest.
- HOST=0.0.0.0 serves other machines, and PORT is 8080 by default. HOSTS lists the names that people call it by, separated by commas, such as notes.example.com or a router's nas.lan or nas.fritz.box. The server refuses any other, apart from an address or a local name such as localhost.
- STET_BEHIND_PROXY=https says that a proxy in front of it handles TLS. With no proxy, as on a local network, set it to `none`. Passwords and cookies then travel unencrypted.
- DATA is the folder that it saves in, which has to be on a disk that lasts. After the first start, set DATA_THERE=1, so that it won't start empty if that disk is missing. Back it up with `out/backup --from FOLDER --to NEW_FOLDER`, and never with cp.
- SMTP is the mail relay's HOST:PORT, and SMTP_LOGIN is user:password@HOST if it needs a login. MAIL_FROM is the sender's address, and SITE_URL is where a mail's links lead.
