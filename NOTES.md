# Notes

## Open questions
- **May an engineer's or an operator's correction lift a hold?** The brief says that a load is held exactly when it overlaps a fault, and that only the lead may release it. Shortening a fault, or striking out a load, would free linen without the lead. We took the safer reading: such a correction is refused, and the lead makes it instead.
- **Does a release cover a fault that's found later?** We say no. It covers the faults that the lead was shown.
- **Does a shared instant count as overlapping?** We say yes, so a load that leaves a compartment at 10:00:00 is held by a fault there from 10:00:00.
- **When does a shift end?** The brief doesn't say. The lead starts the next one. If nobody has after 24 hours, the next load does.

## Rules that always hold
Who may do what:
- Nobody sees any of the log without signing in, and nobody joins without the lead's invitation.
- Everyone who is signed in sees the same tunnel, log, holds and totals. Only a lead sees people's email addresses.
- Only operators and leads record or correct loads.
- Only engineers and leads record or correct faults.
- Only a lead releases a load, orders a rewash, hands over a shift, loads the sample or manages people.
- Nobody writes in someone else's name.

The log:
- Each load that enters pushes all the others one compartment along.
- Loads that are entered at the same time get one order, and everybody sees that order.
- Nothing is ever erased. A correction keeps the original visible, with who changed it, when and why.

Holds:
- A load is held exactly when it sat in a compartment during a fault there, and the lead hasn't cleared it of that fault.
- A backdated fault holds its loads at once, even those that are already out, or are from an earlier shift.
- No hold ends except by a lead's hand.

Weights:
- Linen goes round again only on the lead's order, and once for each order.
- Rewashing never counts a customer's weight twice.

## Other rules that a user would notice
- The tunnel has 12 compartments, and a load weighs from 0.1 to 100 kg.
