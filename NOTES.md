# Notes

## Open questions
- **Does someone who left for free use up a newcomer?** Read to the letter, they too "dropped out and haven't been replaced". But they have no share to take over, so the newcomer would release nobody. We pass over them: only people who are held to a cost wait in line.
- **Is someone who comes back a newcomer?** Not while they're still in line. They take their own place back and release nobody, since they'd otherwise hold two shares. Someone who was released, or left for free, comes back as a newcomer.
- **May the organizer enter a cost whose last day has already passed?** We allow it, since some bookings can never be canceled. It binds everyone who is going at once, but nobody who has already left.

## Who may see and do what
- **Anyone with an account** can plan a trip, and is then its organizer and its first traveler.
- **Anyone signed in who has a trip's invitation link** sees its costs, what joining would cost them and whom they'd release, and can join.
- **A traveler** sees the whole cost sheet, its history and the link, and can leave.
- **Someone who left and is waiting in line** sees the same, so that they can look for a replacement, and can come back.
- **Someone who left and owes nothing** sees only that, what they've paid, and the trip's name, place and dates.
- **The organizer** alone changes the trip, its costs and its link, records what people have paid, and can hand the job to another traveler.
- **Anyone else** can't tell that the trip exists.

## Rules that must always hold
A cost is *locked in* once its last day to cancel has ended.

1. Whoever leaves still owes their share of each cost that was locked in that day, and of no other.
2. A departure never raises anyone else's share of a cost that is locked in, even by a cent.
3. A newcomer releases exactly one person if anyone is waiting: the one who left first. Nobody jumps the line.
4. Nobody leaves at a price that they haven't confirmed. If it has changed since their screen was opened, up or down, they confirm again.
5. What someone owes never goes up after they've left.
6. The shares of a cost add up to that cost, to the cent.
7. A cost that is locked in can't be raised or given another last day.
8. Nobody is put on a trip, or made to leave it, by someone else. A new trip has only the person who planned it, and nobody holds two places.
9. Only the organizer changes or deletes a trip or its costs, and the organizer is always someone who is going.
10. A trip's time zone and currency never change, and its history is never rewritten.
11. Each change to a trip adds one line to the end of its history, with that day's date and the name of whoever made it.

## Other rules
- Someone who leaves is let off every cost that can still be canceled, so the others' shares of those go up.
- A newcomer shares every cost, including those that the person they release was let off. That can lower what others in line owe.
- Leftover cents go to the earliest places, one each. A newcomer takes the place of the person they release.
- A cost that's locked in can still be renamed, lowered or removed, as after a refund or a typing mistake. Anyone held to nothing else then leaves the line.
- If the server's clock is set back, a cost that someone is already held to still can't be raised or moved, and nobody can leave that trip until the cost's last day has ended again.
- A cost's last day can't be after the trip ends. Once it has ended, nobody can join or leave, so those in line owe their share for good.
- A guest confirms again if their share, the locked part of it, or whose place they'd take has changed since they opened the invitation.
- The organizer has to hand the job over before leaving. They can delete a trip only while nobody else is on it, waiting, or due money back.
- A trip has up to 50 people and 100 costs, each of up to 10,000,000.
