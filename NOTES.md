# Notes

## Open questions
- **Does someone who left for free use up a newcomer?** Read to the letter, they too "dropped out and haven't been replaced". But they have no share to take over, so the newcomer would release nobody. We pass over them: only people who owe something when they leave wait in line.
- **Is someone who comes back a newcomer?** Not while they're still in line. They take their own place back and release nobody, since they'd otherwise hold two shares. Someone who was released, or left for free, comes back as a newcomer.
- **May the organizer enter a cost whose last day has already passed?** We allow it, since some bookings can never be canceled. It binds everyone who is going at once, but nobody who has already left. They can also raise an open cost and move its last day into the past, in one edit, so a price of leaving can jump with no warning. The alternative is a few days in which travelers can still leave at the old price.
- **May the organizer get round a lock by removing a cost and entering it again?** We allow it, to mend mistakes, and the history shows it. But it lets off everyone in line, can raise the cost, and lets the organizer reopen it, hand over and leave for free. The alternative is to have a second traveler agree to removing a locked cost.
- **May anyone with the link take over a debt?** They may, and nobody can remove them. So a leaver can release themselves with a second account, under any name, even another traveler's. Replacing the link doesn't stop that, since those in line see the new one. The alternative is for the organizer to approve newcomers, or to see their addresses.
- **Should someone have to accept the organizer's job?** They don't today, and they then can't leave until they've passed it on. So the last traveler can be left with every open cost.
- **Who pays if the server's clock ran fast, someone left, and it was then put right?** Nobody else can leave until the last days of the costs that the leaver is held to have really ended, and by then they owe those costs too. The alternative is to let the first leaver off, which is wrong if it's the new time that's mistaken. The organizer can do that by removing those costs and entering them again.
- **May the organizer reopen a trip that's over?** They can, by moving its last day, as for a postponement. Those in line can then be released after all. They can also end it early, which closes the line.
- **Does someone in line whose debt falls to nothing keep their turn?** That takes a cost of fewer cents than it has payers, such as one lowered to 0.01. They keep it, as the spec's words say, and so use up a newcomer. The alternative is to pass over them too.

## Who may see and do what
- **Anyone with an account** can plan a trip, and is then its organizer and its first traveler.
- **Anyone signed in who has a trip's invitation link** sees its costs, what joining would cost them and whom they'd release, and can join.
- **A traveler** sees the whole cost sheet, its history and the link, and can leave.
- **Someone who left and is waiting in line** sees the same, so that they can look for a replacement, and can come back.
- **Someone who left and owes nothing** sees only that, what they've paid, and the trip's name, place and dates, once they're out of the line.
- **The organizer** alone changes the trip, its costs and its link, records what people have paid, and can hand the job to another traveler.
- **Anyone else** can't tell that the trip exists.

## Rules that must always hold
A cost is *locked in* once its last day to cancel has ended.

1. Whoever leaves still owes their share of each cost that was locked in that day, and of no other.
2. A departure never raises anyone else's share of a cost that is locked in, even by a cent.
3. A newcomer releases exactly one person if anyone is waiting: the one who left first. Nobody jumps the line.
4. Nobody leaves at a price that they haven't confirmed. If it has changed since their screen was opened, up or down, they confirm again.
5. What someone owes never goes up after they've left.
6. The shares of a cost add up to that cost, to the cent.
7. A cost that is locked in can't be raised or given another last day.
8. Nobody is put on a trip, or made to leave it, by someone else. A new trip has only the person who planned it, and nobody holds two places.
9. Only the organizer changes or deletes a trip or its costs, and the organizer is always someone who is going.
10. A trip's time zone and currency never change, and its history is never rewritten.
11. Each change to a trip adds one line to the end of its history, with that day's date and the name of whoever made it.

## Other rules
- Someone who leaves is let off every cost that can still be canceled, so the others' shares of those go up.
- A newcomer shares every cost, including those that the person they release was let off. That can lower what others in line owe.
- Leftover cents go to the earliest places, one each. A newcomer takes the place of the person they release.
- A cost that's locked in can still be renamed, lowered or removed, as after a refund or a typing mistake. Anyone held to nothing else then leaves the line.
- If the server's clock is set back, a cost that someone is already held to still can't be raised or moved, and nobody can leave that trip until the cost's last day has ended again.
- A cost's last day can't be after the trip ends. Once it has ended, nobody can join or leave, so nobody in line is released.
- A guest confirms again if their share, the locked part of it, or whose place they'd take has changed since they opened the invitation.
- The organizer has to hand the job over before leaving. They can delete a trip only while nobody else is on it, waiting, or due money back.
- A trip has up to 50 people and 100 costs, each of up to 10,000,000.
