# Notes

There's no open question about the spec. Every rule goes by the log as it was saved, within the limits that README.md lists.

## Rules that always hold
Who may do what:
- Nobody sees any of the log without signing in, or joins without a lead's invitation. Nobody joins by one whose recorded sender has since been disabled or demoted.
- Everyone who is signed in sees the same log, and only a lead sees email addresses.
- Only operators and leads record or correct loads, send them, or mark them returned. Only engineers and leads record or correct faults.
- Only a lead releases a load, orders a rewash by any means, moves a rewash to before it was ordered, hands over a shift, corrects its start, loads the sample or manages people.
- Only a lead changes the customer, kind or weight of linen while it's held, waiting for a rewash or away, on whichever trip. Respelling the same customer is no such change.
- Nobody writes in someone else's name.

The log:
- Each load pushes all the others one compartment along, in one order that everybody sees, and is in exactly one shift.
- Nothing is ever erased. A correction keeps the original visible, with who changed it, when and why.
- Every time that a form fills in or chooses comes from the server's clock, and never from the device's.

Holds:
- A load is held exactly when it sat in a compartment during a fault there, and the lead hasn't cleared it of that fault. That's so at once, even if it's out or from an earlier shift. One shared instant is enough, and so is any part of a minute that was given for the fault, up to when that was saved.
- No release or order to rewash, however it's made, ends a hold that the lead wasn't shown.
- A release covers just the faults and facts that the lead was shown. It *lapses* while the fault has another compartment, kind or wording, starts earlier or ends later, or the linen has another customer or kind, even on a rewash. Nothing else makes it lapse. A release from an earlier build lapses only with the compartment or the fault's kind.
- No fault's hold on a load ends except by a lead's hand, even if another fault still holds that load. That includes putting back the facts of a lapsed release. A change that ends no hold is never refused for this.

Customers and rewashes:
- Names that differ only in capitals, in spacing at the ends or between words, or in ' against ’ or ‘, are one customer in every list, filter and total. Turkish capitals are the exception.
- Linen goes round again only on the lead's order, and once for each order. Its weight never counts twice.
- No change puts a rewash in the tunnel before its load is out. One that was already early refuses nothing, so such a log can still be corrected.

Deliveries and recalls:
- Linen is sent only when it's *ready*: out of the tunnel, and not held, waiting for a rewash or away, under any of its numbers. It's *away* from when it's sent until it's marked returned.
- Away linen is on just one delivery, isn't struck out, and isn't in the tunnel now.
- A delivery is saved whole or not at all, and so is a return with the rewash that's ticked with it. Neither is ever changed.
- The recalls are exactly the away loads that are held or waiting for a rewash.
- Sending, or a return that isn't ticked "Wash it again", changes no status, and no weight but "Sent".

## Other rules that a user would notice
Loads and times:
- A load's time is when the server saved it, or the newest load's time if that's later. A missed load gets the next number, but takes its place by its time.
- Sorting by time goes by time and then by number, and newest first is exactly the reverse. Recalls go by when each was sent, and in the log a fault follows the loads of its instant.
- An empty pocket pushes the others along, and is never held. A struck entry pushes nothing, and can't be brought back.
- A refusal to make a rewash early, or to put an away load back in the tunnel, names the loads.
- A new load takes its customer's latest spelling from the last 1,000 loads, but a correction is saved as it's typed. Each load shows its own spelling, and a list of customers shows that of the first load it covers.
- Times show in the device's zone. When the clocks go back, a form asks which time round a repeated time was. Unless it's told, Until is the later one if that has come, and any other time is the earlier one.
- The forms for a new fault and a missed load open only once the server has given the time, and a fault can't be saved while "Set it to now" is waiting for it.

Faults:
- From means the start of its minute, and Until shows as the minute that was given. Correcting either checks both.
- A fault with no end holds each load that reaches its compartment. "It's fixed now" ends it at that exact moment. A saved end stays exact until a correction gives an Until, even the same minute again.
- A fault's held count, totals and recalls go by how each load that it touched stands, even if another fault holds it. Its preview also counts those that are away, if any are. Neither that nor its recalls follow a load to its rewash.

Decisions and rewashes:
- A decision on several loads is saved for all or none. It's refused if a load has changed since it was chosen.
- The dialogs for a decision and for the lead's return show each fault that holds the loads, with its wording and times. A decision or a ticked return is refused if another fault has come, or one has changed so that a release would lapse.
- A fault is compared with the load's latest release from it. That lasts through a later release from another fault, even if its own fault doesn't touch the load just then.
- An order to rewash clears a load of every fault, and stops it from being struck out. The rewash gets a new number, under which it's held or sent.
- A load is out once 12 more have gone in, so its rewash can't be the one that pushes it out. An order's time is exact, so 10:00 is before an order at 10:00:30.
- The lead can take back a decision until the rewash has gone in. Every fault that touched the load then holds it, even one from an earlier release. A return stays saved when its rewash is taken back.

Shifts and kilos:
- The lead ends a shift by starting the next. If nobody has after 24 hours, the next load or fault does. A load is in the shift that its time is in: the new one at the instant of a handover, and the first if it's from before that began.
- A shift's start is corrected with a reason, and the shift keeps its note. The 24 hours then go by the new start.
- A fault is in the log of each shift that it overlaps, and of the one in which it was recorded, but of none that began after it was struck out. One that was recorded before the first shift's start is always in that shift's log.
- Linen is weighed in the shift in which it first went in, by how its latest trip stands, so an earlier shift's totals can still change. Released linen counts as washed once it's out, and linen counts as rewashed once it goes back in.
- "Sent" is how much of a shift's or a fault's linen is away now, on whichever trip, by its details as corrected. It adds nothing to the total.

Deliveries and returns:
- Customers are listed from A to Z, with accented initials after Z. Ready loads go newest first, and recalls by customer and then by delivery.
- A delivery has one or more of one customer's loads and an optional note, and gets the next number from 1, the server's time and the sender's name. It's refused, naming the load, if one is no longer ready, or its customer, kind or weight has changed since it was ticked.
- A ticked load stays ticked, as it was, until it's sent or unticked, even if it leaves the list or that tab visits other screens. Signing out or reloading clears the ticks.
- A delivery, its recalls and the board's warning of them show the customer, kinds and weights as they were sent, whatever is corrected later.
- A return needs a reason, and its load can be sent again whenever it's ready. Its "Wash it again" box starts unticked, and works on a held load too. An operator's return that would order a rewash is refused whole.
- An earlier build could save a rewash that went in before its load was out. It isn't ready while the log has that earlier trip in the tunnel.
- From 768 pixels wide, the tables of ready, held, recalled, sent and touched loads have one line of headings and one row for each load, in which long text wraps. A narrower screen has cards.

People and the sample:
- An invitation belongs to whoever sent it last. Disabling or demoting a lead withdraws all of theirs that are open, and any with no recorded sender, and says how many. Restoring the lead brings none back, and people who have joined stay. Someone who has only been invited as a lead doesn't count as one here.
- The sample can only go into an empty log, is in the lead's name, and can't be removed.
