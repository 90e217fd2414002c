# Notes

## Open questions
None.

## Who may see and do what
- **Anyone with an account** can plan a trip, and is then its organizer and its first traveler.
- **Anyone signed in who has a trip's invitation link** sees its costs, what joining would cost them and whom they'd release. They can join, or ask for the place if joining would release someone. Asking opens no more of the trip.
- **A traveler** sees the whole cost sheet, its history and the link, and can leave.
- **Someone who left and is waiting in line** sees the same, so that they can look for a replacement, and can come back.
- **Someone who left and owes nothing** sees only that, what they've paid, and the trip's name, place and dates, once they're out of the line.
- **The organizer** alone changes the trip, its costs and its link, records what people have paid, sees and answers requests for a place, and can hand the job to another traveler.
- **Anyone else** can't tell that the trip exists.

## Rules that must always hold
A cost is *locked in* once its last day to cancel has ended.

1. Whoever leaves still owes their share of each cost that was locked in that day, and of no other.
2. A departure never raises anyone else's share of a cost that is locked in, even by a cent.
3. A newcomer releases exactly one person if anyone is waiting: the one who left first. Nobody jumps the line.
4. Nobody leaves at a price that they haven't confirmed. If it has changed since their screen was opened, up or down, they confirm again.
5. What someone owes never goes up after they've left.
6. The shares of a cost add up to that cost, to the cent.
7. A cost that is locked in can't be raised or given another last day.
8. Nobody is put on a trip, or made to leave it, by someone else. A new trip has only the person who planned it, and nobody holds two places.
9. Only the organizer changes or deletes a trip or its costs, and the organizer is always someone who is going.
10. A trip's time zone and currency never change, and its history is never rewritten.
11. Each change to a trip adds one line to the end of its history, with that day's date and the name of whoever made it. So does each answer to a request, without the address. Asking adds none.
12. No two people on a trip are shown under the same name.
13. Nobody is released by a newcomer whom the organizer hasn't approved, and neither asking nor answering changes what anyone owes.
14. Nobody is shown another person's email address, except the organizer, for someone who has asked for a place on that trip.

## Other rules
- Someone who leaves is let off every cost that can still be canceled, so the others' shares of those go up.
- Only someone who owes something when they leave waits in line, so no newcomer is spent on someone who left for free. Someone in line whose share later falls to nothing, as when a cost is lowered to 0.01, keeps their turn and uses up a newcomer.
- Someone who comes back while they're in line takes their own place, and releases nobody. Someone who was released, or left for free, comes back as a newcomer.
- A newcomer shares every cost, including those that the person they release was let off. That can lower what others in line owe.
- Leftover cents go to the earliest places, one each. A newcomer takes the place of the person they release.
- The organizer is trusted with costs and dates, and the history shows what they did. No second traveler has to agree, and there are no days of grace.
- The organizer may enter a cost whose last day has passed, or raise an open cost and move its last day into the past in one edit. That binds everyone who is going at once, but nobody who has already left.
- A cost that's locked in can still be renamed, lowered or removed, as after a refund or a typing mistake. Anyone held to nothing else then leaves the line. The organizer may enter a removed cost again, with any amount and last day.
- If the server's clock is set back, a cost that someone is already held to still can't be raised or moved, and nobody can leave that trip until the cost's last day has ended again. By then they owe that cost too, and the earlier leaver isn't let off.
- A cost's last day can't be after the trip ends. Once it has ended, nobody can join or leave, so nobody in line is released. The organizer may move its end, which can reopen a trip that's over, or close the line early.
- A guest whose joining would release someone sees the offer, but can only ask for the place, and is told that the organizer will see their address. That commits them to nothing, and asking again changes nothing. Nobody else can ask, and nor can anyone once the trip is over.
- The organizer sees each request, oldest first, with its name and address, on the trip's first screen. Their list of trips marks a trip with an unanswered one. Until the trip is over, the invitation tells the guest where theirs stands.
- The organizer approves or declines, and can change the answer until the guest joins. Giving the same answer again changes nothing, and adds no line. A new organizer takes over the requests with their answers, and can change those.
- The organizer is trusted with approvals, even of a second account of their own.
- An approved guest joins by their own press, on the terms of that moment. Approval holds no place for them.
- Joining while nobody is in line needs no approval, even after being declined. Nor does taking one's own place back.
- Joining uses up the request, so a later join needs a new one. Replacing the link or deleting the trip clears every request, answered or not. A guest can't withdraw one.
- A guest gets no number until they join. Until then a request has their account's name, and the history calls them "a guest named Cy".
- A guest confirms again if their share, the locked part of it, or whose place they'd take has changed since they opened the invitation.
- The organizer has to hand the job over before leaving. The traveler who gets it isn't asked, and can't leave until they've passed it on.
- The organizer can delete a trip only while nobody else is on it, waiting, or due money back.
- If a joiner's name is already shown for anyone else who has ever been on the trip, theirs gets the lowest free number from 2, as in "Cy (2)". They keep that on this trip for good, and their account's name stays as it is.
- Names are compared without case, outer spaces, or what a browser wouldn't draw: invisible characters and repeated spaces. Accents count, and so do letters of another alphabet that only look the same.
- Trips that were saved before names were numbered are numbered too, in the order in which people first joined. Their old lines of history show the number of whoever acted, and any other name as it was written.
- A trip has up to 50 people and 100 costs, each of up to 10,000,000. It holds up to 50 requests, answered or not, and refuses more with a reason.
