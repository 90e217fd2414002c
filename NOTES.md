# Notes

## Rules that must always hold
A cost is *locked in* once its last day to cancel has ended. What someone *owes* is their share of the costs, whatever they've paid. Their *balance* is that share less what they've paid.

1. Whoever leaves still owes their share of each cost that was locked in that day, and of no other.
2. A departure never raises anyone else's share of a cost that is locked in, even by a cent.
3. A newcomer releases exactly one person if anyone is waiting: the one who left first. Nobody jumps the line.
4. Nobody leaves or joins on figures that they haven't confirmed. If those have changed since their screen was opened, up or down, they confirm again.
5. What someone owes never goes up after they've left.
6. The shares of a cost add up to that cost, to the cent.
7. A cost that is locked in can't be raised or given another last day.
8. Nobody is put on a trip, or made to leave it, by someone else. A new trip has only the person who planned it, and nobody holds two places.
9. Only the organizer changes or deletes a trip or its costs, and the organizer is always someone who is going.
10. A trip's time zone and currency never change, and its history is never rewritten.
11. Each change to a trip adds one line to the end of its history, with that day's date and the name of whoever made it. So does recording, confirming or canceling a payment, and each answer to a request, without the address. Asking adds none.
12. No two people on a trip are shown under the same name.
13. Nobody is released by a newcomer whom the organizer hasn't approved, and neither asking nor answering changes what anyone owes.
14. Nobody is shown another person's email address, except the organizer, for someone who has asked for a place on that trip.
15. Following the plan brings every balance to exactly zero, except the organizer's, which is then what suppliers are due. Paying all or part of a line changes no other line.
16. A payment to a person never counts on its sender's word alone. Once it's confirmed, it's final.
17. No payment changes anyone's share, price of leaving or turn in line.
18. No rise takes what's been paid toward a cost past its total, and a cost isn't removed while anything is paid toward it.
19. A trip isn't deleted while anyone but its organizer has a place, a balance, a refund to collect or an unconfirmed payment.
20. An old total, from before there were payments, can only be cleared.
21. Moving a trip changes nobody's share, balance or turn in line.
22. A refused move changes nothing.
23. Recording a payment tells someone who has gone nothing about who has joined, beyond what their own page shows.
24. No name of a person, cost, trip or place reverses or reorders anything beside it.

## Other rules
SPEC.md and README.md give the rest.

### Who may see and do what
- **Anyone with an account** can plan a trip, and is then its organizer and its first traveler.
- **Anyone signed in who has a trip's invitation link** sees its costs, what joining would cost them and whom they'd release, but no payments.
- **A traveler** sees the whole cost sheet, the payments, the plan for settling up, the history and the link.
- **Someone who left and is waiting in line** sees the same, so that they can look for a replacement.
- **Someone who left and isn't in line** has *gone*. They see only the trip's name, place and dates, and their own balance, refunds, payments and lines of the plan, with the other person's name. The others see them among the balances while they have a balance, a refund to collect or an old total.
- **The organizer** alone changes or moves the trip, changes its costs and its link, records what people have paid suppliers, clears old totals, and sees and answers requests for a place. They can hand the job to another traveler, and have to before they leave.
- **Anyone else** can't tell that the trip exists.

### Leaving and joining
- A leaver is let off every cost that can still be canceled, so the others' shares of those go up. The leave screen gives the balance and refunds that leaving would bring.
- Only someone who owes something when they leave waits in line. If their share later falls to nothing, as when a cost is lowered to 0.01, they keep their turn and use up a newcomer.
- Someone who comes back while they're in line takes their own place, releases nobody and needs no approval. Someone who has gone comes back as a newcomer.
- A newcomer takes the place of the person they release, and shares every cost, including those that this person was let off. That can lower what others in line owe. Leftover cents go to the earliest places, one each.
- A leaver confirms just their price. A guest confirms their share, its locked part and whose place they'd take. A change in those stops one press of Leave or Join, unless it's undone before the press.
- A screen opens with the first figures that it offers, even to a guest who needs approval. A change counts even if the screen offered no way to leave or join for a while.
- Once a trip has ended, nobody can join it, leave it or ask for a place, so nobody in line is released. Both kinds of payment can still be recorded. A change of its end can reopen it, or close the line early.

### Requests for a place
- Only a guest whose joining would release someone can ask, and they're told that the organizer will see their address. Asking commits them to nothing, and opens no more of the trip. Until the trip is over, the invitation tells them where their request stands.
- The organizer sees each request, oldest first, with its name and address, on the trip's first screen. Their list of trips marks a trip with an unanswered one. The warning about an address outside ASCII stays once the request is answered.
- The organizer approves or declines, even for a second account of their own, and can change the answer until the guest joins. A new organizer takes over the requests with their answers.
- Approval holds no place: the guest joins by their own press, on the terms of that moment. A guest who was declined can still join once nobody is in line.
- Joining uses up the request, so a later join needs a new one. Replacing the link or deleting the trip clears every request, answered or not. A guest can't withdraw one.

### Costs and dates
- A cost's last day can't be after the trip ends.
- The organizer may enter a cost whose last day has passed, or raise an open cost and move its last day into the past in one edit. That binds everyone who is going at once, but nobody who has already left.
- A locked cost can be renamed, lowered or removed, as after a refund or a typing mistake. If it's removed, anyone who was held to nothing else leaves the line.
- To move a trip, the organizer chooses a new first day, which is today or later in the trip's time zone. A trip that has begun or is over can be moved too. Editing its dates under "The plan" moves no cost.
- The form shows the new dates and the locked costs that stay, or why the move would be refused, but a move goes by the dates as they are at saving. Its line of history gives the number of days, the direction and the new dates.
- A move is refused if it would take a date past the year 2999, or lock a cost at once. That refusal names the cost with the earliest last day, and of several, the first that was entered.
- If the server's clock is set back, a cost that someone is held to still counts as locked. It can't be raised or given another last day, even by a move, and the trip can't be moved to end before that day.

### Payments
- For each cost, the organizer records how much each person who has ever joined has paid its supplier. Lowering a figure records a refund.
- A refund to collect doesn't count as paid, and is never more than someone paid over their share of that cost. It names its cost, even to someone who has gone.
- A payment is between two different people who have ever joined. Its sender, its receiver and the organizer can record it, and cancel it until it's confirmed, even if the first two have left.
- Someone who has gone records a payment only with a person named in their own lines of the plan, or in their own payments that aren't canceled. Their page offers just those. For anyone else they get the same refusal as for someone who never joined.
- A payment changes no figure until it's confirmed, by its receiver or by whoever is then the organizer and didn't send it. If one of those records it, it counts at once. The page asks before it confirms one, since that can't be undone.
- A canceled payment can't be confirmed, and shows only in the history. The others are listed newest first, a page at a time, and among unconfirmed ones, those that await the reader as receiver come first.
- What someone has paid is what counts toward suppliers, plus what they've sent, less what they've received, plus any old total. It can be negative.
- For the plan alone, what suppliers are due comes off the organizer's balance. Then, in order of first joining, the first who owes pays the first who is owed, as much as fits both, and so on.
- The first screen and the list of trips say what someone is to pay or get by the plan, and tell the organizer what they're to pay suppliers. Both mark payments that await the reader as receiver. While any old total remains they give the balance, and a notice replaces the plan.

### Names
- If a joiner's name is already shown for anyone who has ever been on the trip, theirs gets the lowest free number from 2, as in "Cy (2)". They keep that for good, on this trip alone.
- A guest gets no number until they join. Until then a request has their account's name, and the history calls them "a guest named Cy".
- People's names are compared without case, outer spaces, repeated spaces or invisible characters. Accents count.
- Every name is drawn without the characters that control the direction of text, and with a space for a blank Braille cell, and people's names are compared in that form. A name with nothing else in it is drawn blank. A form shows the name of a cost, trip or place as it was typed.
- Each name reads in the direction of its first letter, so a Hebrew or Arabic one reads from right to left, and any number comes at its left.
- These rules cover older accounts and trips too, in the order in which people first joined. An old line of history shows the number of whoever acted, and any other name as it was written.
- The marks for "you" and "left" are badges with a picture, which can't be typed in a name.

### Repeats, sizes and layout
- Asking again, giving the same answer again, confirming or canceling a payment again, or clearing a total again changes nothing, and adds no line of history. Nor does moving a trip to the day on which it already starts, even if that day has passed.
- A trip has up to 50 people and 100 costs, each of up to 10,000,000. A payment is from 0.01 to 10,000,000, and each person can record 500 on a trip, counting any that were canceled. A trip holds up to 50 requests, answered or not, and refuses more with a reason.
- From 340 pixels wide, no table cuts off an amount, a name or a lock. In "Cost by cost", names wrap, and the people's columns scroll sideways beside the costs' names.
- Wherever a trip's first and last days are in different years, both years are shown. On the list of trips, a month and its day stay on one line.
