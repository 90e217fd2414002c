# Notes

## Open questions
None.

## Who may see and do what
- **Anyone with an account** can plan a trip, and is then its organizer and its first traveler.
- **Anyone signed in who has a trip's invitation link** sees its costs, what joining would cost them and whom they'd release. They can join, or ask for the place if joining would release someone. Asking opens no more of the trip, and a link shows no payments.
- **A traveler** sees the whole cost sheet, the payments, the plan for settling up, the history and the link, and can leave.
- **Someone who left and is waiting in line** sees the same, so that they can look for a replacement, and can come back.
- **Someone who left and isn't in line** sees only the trip's name, place and dates, and their own balance, refunds, payments and lines of the plan, with the other person's name.
- **A payment's sender, its receiver and the organizer** can record it, and cancel it until it's confirmed, even if the first two have left. But someone who left and isn't in line records one only with a person named in their own lines of the plan, or in their own payments that aren't canceled. Its receiver confirms it, or an organizer who isn't its sender.
- **The organizer** alone changes or moves the trip, changes its costs and its link, records what people have paid suppliers, clears old totals, sees and answers requests for a place, and can hand the job to another traveler.
- **Anyone else** can't tell that the trip exists.

## Rules that must always hold
A cost is *locked in* once its last day to cancel has ended. What someone *owes* is their share of the costs, whatever they've paid. Their *balance* is that share less what they've paid.

1. Whoever leaves still owes their share of each cost that was locked in that day, and of no other.
2. A departure never raises anyone else's share of a cost that is locked in, even by a cent.
3. A newcomer releases exactly one person if anyone is waiting: the one who left first. Nobody jumps the line.
4. Nobody leaves or joins on figures that they haven't confirmed. If those have changed since their screen was opened, up or down, they confirm again.
5. What someone owes never goes up after they've left.
6. The shares of a cost add up to that cost, to the cent.
7. A cost that is locked in can't be raised or given another last day.
8. Nobody is put on a trip, or made to leave it, by someone else. A new trip has only the person who planned it, and nobody holds two places.
9. Only the organizer changes or deletes a trip or its costs, and the organizer is always someone who is going.
10. A trip's time zone and currency never change, and its history is never rewritten.
11. Each change to a trip adds one line to the end of its history, with that day's date and the name of whoever made it. So does recording, confirming or canceling a payment, and each answer to a request, without the address. Asking adds none.
12. No two people on a trip are shown under the same name.
13. Nobody is released by a newcomer whom the organizer hasn't approved, and neither asking nor answering changes what anyone owes.
14. Nobody is shown another person's email address, except the organizer, for someone who has asked for a place on that trip.
15. Following the plan brings every balance to exactly zero, except the organizer's, which is then what suppliers are due. Paying all or part of a line changes no other line.
16. A payment to a person never counts on its sender's word alone. Once it's confirmed, it's final.
17. No payment changes anyone's share, price of leaving or turn in line.
18. No rise takes what's been paid toward a cost past its total, and a cost isn't removed while anything is paid toward it.
19. A trip isn't deleted while anyone but its organizer has a place, a balance, a refund to collect or an unconfirmed payment.
20. An old total, from before there were payments, can only be cleared.
21. Moving a trip changes nobody's share, balance or turn in line.
22. A refused move changes nothing.
23. Recording a payment tells someone who has gone nothing about who has joined, beyond what their own page shows.
24. No name of a person, cost, trip or place reverses or reorders anything beside it.

## Other rules
- Someone who leaves is let off every cost that can still be canceled, so the others' shares of those go up.
- Only someone who owes something when they leave waits in line, so no newcomer is spent on someone who left for free. Someone in line whose share later falls to nothing, as when a cost is lowered to 0.01, keeps their turn and uses up a newcomer.
- Someone who comes back while they're in line takes their own place, and releases nobody. Someone who was released, or left for free, comes back as a newcomer.
- A newcomer shares every cost, including those that the person they release was let off. That can lower what others in line owe.
- Leftover cents go to the earliest places, one each. A newcomer takes the place of the person they release.
- The organizer is trusted with costs and dates, and the history shows what they did. No second traveler has to agree, and there are no days of grace.
- The organizer may enter a cost whose last day has passed, or raise an open cost and move its last day into the past in one edit. That binds everyone who is going at once, but nobody who has already left.
- A cost that's locked in can still be renamed, lowered or, if nothing is paid toward it, removed, as after a refund or a typing mistake. Anyone held to nothing else then leaves the line. The organizer may enter a removed cost again, with any amount and last day.
- If the server's clock is set back, a cost that someone is already held to still can't be raised or moved, and nobody can leave that trip until the cost's last day has ended again. By then they owe that cost too, and the earlier leaver isn't let off.
- A cost's last day can't be after the trip ends. Once it has ended, nobody can join or leave, so nobody in line is released. The organizer may move its end, which can reopen a trip that's over, or close the line early.
- To move a trip, the organizer chooses a new first day, which is today or later in the trip's time zone. Its end, and the last day of each cost that isn't locked in, move by the same number of days. A locked cost keeps its last day, and the form says so. A trip that has begun or is over can be moved too. Editing its dates under "The plan" moves no cost.
- The form shows the new dates, or why they'd be refused, but a move goes by the dates as they are at saving. Choosing the day on which the trip already starts changes nothing and adds no line, even if that day has passed.
- A move is refused if it would take a date past the year 2999, or lock a cost at once. That refusal names the cost with the earliest last day, and of several, the first that was entered.
- If the clock has been set back, a cost that someone is held to keeps its last day in a move, and the trip can't be moved to end before that day.
- A move's line of history gives the number of days, the direction and the trip's new dates.
- A guest whose joining would release someone sees the offer, but can only ask for the place, and is told that the organizer will see their address. That commits them to nothing, and asking again changes nothing. Nobody else can ask, and nor can anyone once the trip is over.
- The organizer sees each request, oldest first, with its name and address, on the trip's first screen. Their list of trips marks a trip with an unanswered one. Until the trip is over, the invitation tells the guest where theirs stands.
- A request whose address has any character outside ASCII warns the organizer, in words, that it may imitate another. The warning stays once it's answered, and no account or request is refused for it.
- The organizer approves or declines, and can change the answer until the guest joins. Giving the same answer again changes nothing, and adds no line. A new organizer takes over the requests with their answers, and can change those.
- The organizer is trusted with approvals, even of a second account of their own.
- An approved guest joins by their own press, on the terms of that moment. Approval holds no place for them.
- Joining while nobody is in line needs no approval, even after being declined. Nor does taking one's own place back.
- Joining uses up the request, so a later join needs a new one. Replacing the link or deleting the trip clears every request, answered or not. A guest can't withdraw one.
- A guest gets no number until they join. Until then a request has their account's name, and the history calls them "a guest named Cy".
- A guest confirms again if their share, the locked part of it, or whose place they'd take has changed since they opened the invitation. A change of the trip's dates alone doesn't stop them.
- A change stops one press of Leave or Join, even if the screen offered no way to do that for a while. The first figures that it offered are the ones it opened with, and a guest who needs approval has been offered them too. A change that's undone before the press stops nothing.
- The organizer has to hand the job over before leaving. The traveler who gets it isn't asked, and can't leave until they've passed it on.
- For each cost, the organizer records how much each person who has ever joined has paid its supplier. Lowering a figure records a refund.
- If a cost's total falls below what's been paid toward it, the excess is a refund to collect, and stops counting as paid. It falls on those who paid more than their share of that cost, in order of first joining, each up to their surplus. A refund names its cost, even to someone who has left.
- A payment is between two different people who have ever joined. If whoever records it could confirm it, it counts at once, even if they've gone. Until it's confirmed it changes no figure, and afterward a mistake is mended by a payment the other way.
- The organizer who may confirm or cancel a payment is whoever has the job at that moment. A handover confirms nothing.
- Confirming a payment again, canceling it again or clearing a total again changes nothing, and adds no line. A canceled payment can't be confirmed, and shows only in the history.
- The page asks before it confirms a payment, since that can't be undone.
- Recording never confirms an earlier payment, so money that two people both record makes two payments.
- Payments are listed newest first, a page at a time. Among unconfirmed ones, those that await the reader as receiver come first.
- Both kinds of payment still work after the trip ends.
- What someone has paid is what counts toward suppliers, plus what they've sent, less what they've received, plus any old total. It can be negative.
- For the plan alone, what suppliers are due comes off the organizer's balance. Then, in order of first joining, the first who owes pays the first who is owed, as much as fits both, and so on. While any old total remains, a notice replaces the plan.
- The first screen and the list of trips say what someone is to pay or get by the plan, and tell the organizer what they're to pay suppliers. While there's no plan they give the balance. Both mark payments that await the reader as receiver.
- The leave screen gives the balance and refunds that leaving would bring. Only a change of price has to be confirmed again.
- Someone who left and isn't in line stays among the balances while they have a balance, a refund to collect or an old total. Their own page offers a payment with just those with whom they may record one. For anyone else they get the same refusal, in the same words, as for someone who never joined.
- If a joiner's name is already shown for anyone else who has ever been on the trip, theirs gets the lowest free number from 2, as in "Cy (2)". They keep that on this trip for good, and their account's name stays as it is.
- People's names are drawn and compared without the characters that control the direction of text, and a blank Braille cell counts as a space. That goes for older accounts too, so it can give someone on a saved trip a number, or a later namesake a higher one. A name with nothing else in it is drawn blank.
- Names are compared without case, outer spaces, or what a browser wouldn't draw: invisible characters and repeated spaces. Accents count, and so do letters of another alphabet that only look the same.
- Each name reads in the direction of its first letter, so a Hebrew or Arabic one reads from right to left, and any number comes at its left. The names of costs, trips and places are drawn without direction controls too, but stay in their forms as they were typed.
- The marks for "you" and "left" are badges with a picture, which can't be typed in a name.
- Trips that were saved before names were numbered are numbered too, in the order in which people first joined. Their old lines of history show the number of whoever acted, and any other name as it was written.
- A trip has up to 50 people and 100 costs, each of up to 10,000,000. A payment is from 0.01 to 10,000,000, and each person can record 500 on a trip, counting any that were canceled. A trip holds up to 50 requests, answered or not, and refuses more with a reason.
- From 340 pixels wide, no table cuts off an amount, a name or a lock. In "Cost by cost", names wrap, and the people's columns scroll sideways beside the costs' names.
- Wherever a trip's first and last days are in different years, both years are shown.
- On the list of trips, a month and its day stay on one line.
