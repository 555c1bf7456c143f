# Notes

## Open questions
- Should invitations be withdrawn for a lead who was disabled or demoted before senders were recorded? Nothing says which were theirs, so they stay open until a lead is next disabled or demoted, they're withdrawn by hand, or their week is up.

## Rules that always hold
Who may do what:
- Nobody sees any of the log without signing in, and nobody joins without the lead's invitation.
- Nobody joins by an invitation whose sender has since been disabled or demoted.
- Everyone who is signed in sees the same tunnel, log, holds, deliveries, recalls and totals. Only a lead sees people's email addresses.
- Only operators and leads record or correct loads, send them, or mark them returned.
- Only engineers and leads record or correct faults.
- Only a lead releases a load, orders a rewash, hands over a shift, corrects a shift's start, loads the sample or manages people. "Wash it again" is such an order, so anyone else's return that would make one is refused whole.
- Only the lead changes the customer, kind or weight of linen that's held, waiting for a rewash or away, on whichever trip. An operator is told to ask the lead, and can still respell the same customer.
- Only the lead moves a rewash to before it was ordered, since an order is sometimes spoken first and logged later.
- Nobody writes in someone else's name.

The log:
- Each load that enters pushes all the others one compartment along.
- Loads that are entered at the same time get one order, and everybody sees that order.
- Each load is in exactly one shift.
- Nothing is ever erased. A correction keeps the original visible, with who changed it, when and why.

Holds:
- A device's clock never changes which loads a fault holds.
- A load is held exactly when it sat in a compartment during a fault there, and the lead hasn't cleared it of that fault.
- A load that sat in a fault's compartment during a minute that the engineer gave for it, before they saved it, is held until the lead clears it.
- A shared instant counts as overlapping, so a load that leaves a compartment at 10:00:00 is held by a fault there from 10:00:00.
- No release or order to rewash, however it's made, ends a hold that the lead wasn't shown.
- A release covers just the faults that the lead was shown, and not one that's found later.
- A release never covers a longer or differently described fault, or another customer or kind of linen, than the lead was shown. Whoever makes such a correction, the fault holds the load again. Releases that an earlier build saved lapse only with the fault's compartment or kind.
- A backdated fault holds its loads at once, even those that are already out, or are from an earlier shift.
- No fault's hold on a load ends except by a lead's hand, so only the lead's correction may lift one. Anyone else's change that would stop a fault from holding a load is refused, even if another fault still holds that load. A change after which each fault holds all that it held is saved.

Customers and weights:
- Names that differ only in capitals, in spaces at the ends, in how many spaces come between words, or in ' against ’ or ‘, are one customer on every screen, whenever their loads were saved. Each list, filter and total has a customer once, with all of their loads.
- Linen goes round again only on the lead's order, and once for each order.
- No change puts a rewash in the tunnel before its load is out, even the lead's. The refusal names both loads, and says to add any missed loads first. A rewash that was already early refuses nothing, so such a log can still be corrected.
- Rewashing never counts a customer's weight twice.

Deliveries and recalls:
- Linen is sent only when it's out of the tunnel, isn't held, and isn't waiting for a rewash. Linen that's waiting is never ready, under any of its numbers.
- Linen is never away on two deliveries at once, or both away and in the tunnel. So an away load can't go back in, and any change that would put it back in the tunnel is refused, even the lead's. The refusal names that load.
- Nobody strikes out an away load.
- A delivery is saved whole or not at all, and is never changed or erased. Nor is a return.
- A return and the rewash that's ticked with it are both saved, or neither is.
- The recalls are exactly the away loads that are held or waiting for a rewash, whatever made them so.
- Sending, or a return that isn't ticked "Wash it again", changes no load's status, and no weight but "Sent". So such a return ends a recall, but never a hold or an order.

## Other rules that a user would notice
- The tunnel has 12 compartments, and a load weighs from 0.1 to 100 kg.
- A load's time is when the server saved it, or the newest load's time if that's later. Loads go by time, and then by number, so one that's added late has a number that's out of turn.
- A table that's sorted oldest first has its loads by time and then by number, and newest first is exactly the reverse. In the recalls, that's the time when each was sent. In the log, a fault follows the loads of its instant.
- While any load or empty pocket that isn't struck out is more than a minute ahead of the server's clock, the board and the fault form warn everyone. They name those loads, and say that faults can miss them until their times are corrected.
- An empty pocket pushes the others along, and is never held. A struck entry pushes nothing, and can't be brought back.
- A time that's typed is a whole minute, and can't be in the future, or a year ago or more, which catches a mistyped year. Correcting either of a fault's times checks both. Times show in the device's zone.
- Every time that a form fills in or chooses goes by the server's clock, which it asks for at that moment. So a new fault or a missed load opens only once the server has answered, and a fault can't be saved while "Set it to now" is waiting.
- When the clocks go back, a form asks which time round a repeated time was. Unless it's told, Until is the later one if that has come, and any other time is the earlier one.
- From means the start of its minute. An Until that's given on the form, typed or by "Set it to now", covers the whole of its minute, but never reaches past the moment when it's saved. It doesn't cover the first instant of the next minute, and shows as the minute that was given. This goes for a new fault, a correction and the preview.
- "It's fixed now" ends a fault at that exact moment. A saved fault keeps its exact end until a correction gives an Until, even if that's the same minute again.
- A fault with no end holds each load that reaches its compartment, until it's marked fixed.
- A release lapses if its fault's compartment, kind or wording differs from what the lead was shown, or it starts earlier or ends later. It outlasts a shorter fault, "It's fixed now", a load's corrected weight or time, and another way of writing the same customer. A rewash's release lapses with its first wash's customer or kind of linen.
- A fault is compared with the load's latest release from it, so putting those facts back lifts the hold, which only the lead may do. A release lasts through a later one from another fault, even if its own fault doesn't touch the load just then.
- An order to rewash clears a load of every fault. It can go back in once it's out and isn't away, and gets a new number, under which it can be held again.
- "Wash it again" on a load's screen orders a rewash with a reason, and needs no fault. It's refused just if the load isn't Washed or Released when it's confirmed. An away load stays away, and is then to recall.
- A return's "Wash it again" box starts unticked. Ticking it also orders a rewash, with the return's name, time and reason, even if the load is held. A load that's already waiting is just returned.
- The lead's dialog for a return shows each fault that held the load when it opened, with its wording and times. A ticked return is refused whole if the load is held by another fault, or by one that has since changed in a way that would make a release lapse.
- A load is out once 12 more have gone in, so its rewash can't be the one that pushes it out. An order's time is exact, so an operator can't move a rewash to 10:00 if it was ordered at 10:00:30.
- The lead can take back a decision until the rewash has gone in. Every fault that touched the load then holds it, even one from an earlier release, and if none did, it's Washed. A return stays saved when its rewash is taken back. A load can't be struck out while it has an order to rewash.
- A decision on several loads is saved for all of them or none, and for none if one has changed since the lead chose it, or a fault has changed in a way that would make a release lapse. Its dialog shows each fault's wording and times.
- The lead ends a shift by starting the next. If nobody has after 24 hours, the next load or fault does. A load from the very instant of a handover is in the new shift, and one from before the first shift is in that. A missed load goes in the shift that its time is in, even if it's the entry that starts the next.
- While a shift starts more than a minute ahead of the server's clock, the board warns everyone, naming it, and a handover is refused.
- The lead can correct any shift's start, with a reason. The new start has the limits of any typed time, and can't be before the previous shift's or after the next one's, so the earliest of several future shifts is corrected first. Logs, kilos and the 24 hours then go by it. The shift keeps its note, and no hold changes.
- A fault is in the log of each shift that it overlaps, and of the one in which it was recorded, but of none that began after it was struck out. One that was recorded before the first shift's start is always in that shift's log.
- Linen is weighed in the shift in which it first went in, by how its latest trip stands. So an earlier shift's totals can still change, and "Kilos this shift" leaves out an earlier shift's linen, even if that's still held or is rewashed in this one.
- A fault's count of held loads, and its totals, go by how each of its loads stands, even if it's another fault that holds one.
- Released linen counts as washed once it's out. Linen counts as rewashed from when it goes back in.
- A load is ready when it's Washed or Released and isn't away. It's away from when it's sent until it's marked returned from that delivery, with a reason, and can then be sent again whenever it's ready. A rewash is sent under its latest number.
- An earlier build could save a rewash that went in before its load was out. Such a rewash isn't ready while the log has that earlier trip in the tunnel, and once it's away, no change may put that trip back in.
- The Deliveries screen lists customers from A to Z, and ready loads from any shift by when they went in, newest first.
- A delivery has one or more of one customer's loads and an optional note, and gets the next number from 1, the server's time and the sender's name. It's refused, naming the load, if one is no longer ready, or its customer, kind or weight has changed since it was ticked. Another way of writing the same customer isn't a change.
- A ticked load stays ticked, as it was, until it's sent or unticked, even if it leaves the list or that tab visits other screens. Signing out or reloading clears the ticks.
- A delivery shows its customer, kinds and weights as they were sent, whatever is corrected later. So do the recalls and the board's warning of them. Recalls go by that customer from A to Z, and then by delivery.
- A fault's recalls are those among the loads that it touched, even if it's another fault that holds one. Its preview counts the loads that it touches and that are away, and says nothing of that if none is. Neither follows a load to its rewash.
- Each row of the recalls, on a fault's screen too, has a button that marks its load returned.
- On a tablet that's 768 pixels wide, the ready loads, the holds, the recalls and a delivery's loads have one row for each load, under one line of headings. So do a fault's loads. A long name or reason wraps within its row, and a narrower screen has cards.
- "Sent" is how much of a shift's or a fault's linen is away now, on whichever trip, by its details as corrected. It adds nothing to the total.
- A new load takes its customer's latest spelling from the last 1,000 loads. A correction is saved as it's typed, so capitals can be put right. Each load shows its own spelling, and a list of customers shows that of the first load it covers.
- Disabling or demoting a lead withdraws every unaccepted invitation that they sent, for any role, and says how many. Restoring the lead brings none back, and people who have joined stay.
- An invitation belongs to whoever sent it last. One that an earlier build sent is withdrawn when any lead is disabled or demoted. Someone who has only been invited as a lead doesn't count as one for that.
- The sample can only go into an empty log, is in the lead's name, and can't be removed.
