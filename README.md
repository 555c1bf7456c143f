# Tunnel log

A shared shift log for a laundry's tunnel washer. Operators record each load as it goes in, and engineers record faults, often afterward. From those two lists it works out what's in each of the 12 compartments, which loads a fault holds, and each customer's weight. The shift lead releases held loads or has them rewashed. NOTES.md has the rules.

Operators send ready linen from the Deliveries screen, and mark a load returned from its own screen, its delivery's or the list of recalls. If a load that's away is held, or is ordered rewashed, the board warns everyone and links to the list of what to recall.

A stained load can be washed again with no fault. The lead ticks "Wash it again" as they mark it returned, or presses that button on a Washed or Released load's screen. **Operators have neither, since only the lead may order a rewash.** So a stained load that an operator marks returned is ready until the lead presses the button, which they can do while it's still away.

**Loads that were saved before deliveries were added count as never sent.** Those that are Washed or Released show as ready, and no fault recalls them, so the paper dockets are still the record of where they went. An earlier build can't open a log that has deliveries, so going back takes a backup.

A release covers only the facts that the lead was shown. If its fault is made longer or is described differently, or the load gets another customer or kind of linen, the load is held again. Mending a typo in a fault's wording counts too, as does one that makes a name another customer's.

If the server's clock has been ahead and is put right, new loads keep the future time, and a fault can miss them. The board and the fault form name any load that's more than a minute in the future, until its time is corrected. A wrong time that has already passed can't be noticed, and the warning goes once a load's time comes, whether or not it was corrected.

    ADMIN_NAME=Lena ADMIN_EMAIL=lena@example.com ADMIN_PASSWORD=choose-your-own stet run --watch

Open http://127.0.0.1:8081, and sign in with those as the first shift lead. An empty log offers to load a sample shift. Invite the crew on the People screen: `stet run` prints the mail that it would send. It needs Node 22.15 or later. Before a change lands, run `stet prove --thorough` and `stet test --thorough --scripts`.

## What's proved, and what's only tested
| Proved | Where the proof stops, and tests take over |
|-|-|
| Only operators and leads log loads, send them or mark them returned, only engineers and leads log faults, and only a lead releases a load, orders a rewash or ends a shift early, whatever the mutation | Signing in, and who has which role |
| Nothing is erased, a correction keeps the original, and nobody writes in someone else's name, whatever the mutation | That the screens show the original, and the right person's name |
| Each load pushes the others one along. The strip, and each load's compartment, are what the whole log says, by time and then by number | The times that a load's own screen gives for each compartment |
| A load is held exactly when it sat in a fault's compartment during it, and the lead's latest decision hasn't cleared it of that fault. That's proved from the saved rows, for each load that a query describes. The list of holds has just those loads, and a fault's screen has just the loads that it touched | That the queries answer at all, the order of their lists and that no load is in one twice, whose linen a screen says it is, and the counts in the list of faults and the preview |
| A load is washed or released just when it's out, isn't held, and has no order to rewash. With an order, it's to rewash until it has gone back in, and then it's rewashed | Telling an empty pocket from a struck entry |
| A decision on held loads, by Release or Rewash, clears the loads that it's about, and ends no hold that the lead wasn't shown. The function that makes a release adds just the faults that it's given, and keeps what the last release said of any other | That a fair decision is accepted, that it's saved as the lead chose, and taking it back |
| "Wash it again" on a load's screen is accepted just when a lead asks and the load is Washed or Released. It saves an order with their name, the time and the reason. The load is then waiting, and is to recall just if it's away | Who is shown the button, what the load's screen shows, and taking it back |
| A return and the rewash that's ticked with it are both saved or neither is, with the same name, time and reason. The load is then waiting, whatever held it. A return that's unticked, or whose load is already waiting, makes no decision | That a fair return is accepted, that the page sends the tick, and that a crash keeps the two together |
| Linen that's waiting to be washed again is never ready, under any of its numbers, so sending refuses it | That the Deliveries screen shows the list of ready loads as it's worked out |
| A release is saved with the faults and the linen that the lead's page sent. It clears a load just while its fault has the same compartment, kind and wording, starts no earlier and ends no later, and the load has the same customer and kind of linen. One that an earlier build saved goes by the fault's compartment and kind alone | That the page sends what it showed, and which names are one customer |
| Linen goes round again only on the lead's order, and once for each, whatever the mutation. The waiting list has just the loads that are yet to, and one can go back in exactly when it's out and isn't away | The proof starts from an empty log. Rows that an earlier build saved were checked as they were written, and aren't checked again |
| A customer's totals count each load that they're given once, in the column for how it stands, and a rewash adds nothing. "Sent" is just those of them that are away. No correction gives a rewash a weight of its own | Picking a shift's or a fault's loads, and following each to its latest rewash |
| Sending saves only loads that are ready: out of the tunnel on every trip, not held, not ordered rewashed and not away. It saves each load that was ticked and no other, with the customer, kind and weight that it has and was ticked with. The function that lists the ready loads has just those | That a fair delivery is accepted, that it has one customer, its number, time and note, and that the page sends what was ticked. Adding up, ordering and paging the ready loads |
| Linen is never away on two deliveries at once, even under two numbers. An away load isn't struck out, and doesn't go in again. No delivery or return is changed or erased. All of that holds whatever the mutation | What a delivery's screen and a load's screen show |
| The list of recalls has just the away loads that are held or waiting for a rewash, each with its delivery, that delivery's customer and time, and its linen as it was sent. A fault's screen has just those that it touched | The list's order, each customer's kilos, and the board's count and kilos |
| The list of future loads has just those that aren't struck out and are more than a minute ahead of the server's clock | That the board and the fault form show it, and keep it up to date |
| An Until covers the whole of its minute up to when it's saved, and none of the next | That a new fault, a correction and the preview use that function, and that an Until that's left alone stays exact |
| Names with the same `customer_key` are one customer in the adding up and in the function that lists customers | That names have the same key just if they differ only in capitals, spacing or the shape of an apostrophe, and that each screen's lists and filters agree |

These are checked at every change, which isn't saved if it breaks one:
- No fault's hold on a load ends except by a lead's hand. An honest correction can try to end one, so this check is what refuses it. It's proved that every change that passes keeps each hold, unless it's a lead's, and that the comparison fails only if a hold would end. That the store then refuses the change is tested.
- Only the lead changes the customer, kind or weight of linen that's held or waiting for a rewash, on whichever trip. It's proved in the same way that every change that passes leaves those alone, unless it's a lead's, and that the comparison fails only if one would change.
- No change puts a rewash in the tunnel before its load is out. It's proved that every change that passes makes no rewash early that wasn't, and that the comparison fails only if one would be.
- No linen is both away and in the tunnel, on whichever trip. It's proved that every change that passes leaves none so, and that the check finds only a load that is. That the refusal names it is tested.
- Whatever the mutation, only a load that's ready is sent. It's proved that every change that passes sends no other, unless the log was empty, as it is for the sample. The sample sends its loads as an operator does, before its last fault is found.
- Only the lead changes the customer, kind or weight of linen that's away, on whichever trip. It's proved that every change that passes leaves those alone, unless it's a lead's. That a respelling or a new time passes is tested.
- Only a lead moves a rewash to before it was ordered, and only a lead names people. These two checks are only tested.

These are only tested:
- A load, a fault or a correction is saved as it was given, and with the right time. What's proved about holds and weights starts from what was saved.
- Simultaneous entries get one order, and a lost reply or a crash doesn't add a load twice.
- A decision that races another, a new fault or its rewash ends as if one of them had come first.
- Two deliveries or two returns of one load, or a delivery and a strike or an order to rewash, end as if one had come first, and a lost reply or a crash doesn't send a load twice.
- A visitor sees none of the log, and only a lead sees email addresses.
- Shifts, the limits on a typed time, and everything about the page.

src/meaning.stet says what "held" and the other words mean, so read it, and `grants` in src/standing.stet, to see just what's proved. The proofs take the store's word for how it keeps and walks its rows. They don't have its word that an index has each load only once, so src/timeline.stet checks that as it reads.

src/survey.tests plays made-up shifts through the mutations and through a plain model of the tunnel. It compares the strip, the holds, the waiting list, the ready loads, the deliveries, the recalls, and each shift's and each fault's loads and totals. The model also says which changes are refused, and which only a lead may make.

## Finding your way
- src/state.stet is what's saved, src/rules.stet says how it may change, and src/access.stet says who may do what. The whole crew may read every table, so none is private.
- src/tunnel.stet says where each load was, src/standing.stet when one is held, and src/totals.stet adds up the weights. src/proofs/ has the lemmas.
- src/rewashing.stet has the waiting list, and the order to wash a stained load again.
- src/sending.stet sends loads and marks them returned. src/ready.stet, src/deliveries.stet and src/recalls.stet list what's ready, what has gone and what has to come back.
- No position, hold or recall is saved. src/survey.stet works them out for each query, which is why a backdated fault takes effect at once. The cost grows with the number of faults, releases and rewashes. With 100,000 loads, 1,000 faults, 10,000 releases and 2,000 rewashes, the list of holds took about 55 ms, an operator's correction about 120 ms, and previewing a fault that touched every load about 600 ms.
- The ready loads and the deliveries reach the page a few at a time. With 20,000 loads ready or away, the Deliveries screen's queries took 40 to 80 ms. If a fault holds all 20,000, the recalls take about half a second, as they're sent whole, like the holds. slow/many_loads.py measures those.
- site/src/ is the page, and share/ has the types that both sides use.

The page uses Stet's look, data table, dialogs, toasts, menus, combobox, avatars and icons. It leaves out tabs, since each screen has its own address, and tooltips and shortcuts, since they don't help on a touch screen by the washer. The ready loads have their own tick boxes, since the table's selection forgets a row that leaves the list, and the rest of a delivery would then go without it. The tables of ready, held, recalled and sent loads are told to use cards only below 768 pixels, so that an upright tablet gets rows. The strip is drawn by hand, as no part is like it.

## Putting it online
Stet's pages are experimental.

For a hosting service, run `stet release --verify --target x86_64-linux-gnu` and then `stet deploy docker`, which adds a Dockerfile and out/backup. Ship everything in out/, and give it these settings. `stet doc DEPLOY BACKUPS` has the rest.
- HOST=0.0.0.0 serves other machines, and PORT is 8080 by default. HOSTS lists the names that people call it by, separated by commas, such as notes.example.com or a router's nas.lan or nas.fritz.box. The server refuses any other, apart from an address or a local name such as localhost.
- STET_BEHIND_PROXY=https says that a proxy in front of it handles TLS. With no proxy, as on a local network, set it to `none`. Passwords and cookies then travel unencrypted.
- DATA is the folder that it saves in, which has to be on a disk that lasts. After the first start, set DATA_THERE=1, so that it won't start empty if that disk is missing. Back it up with `out/backup --from FOLDER --to NEW_FOLDER`, and never with cp.
- ADMIN_EMAIL and ADMIN_PASSWORD add a shift lead, and ADMIN_NAME is their name in the log. Use an address that's yours, since its mail can reset the password. If no lead can sign in, a new address adds another. Any lead can demote or disable the rest.
- SMTP is the mail relay's HOST:PORT, and SMTP_LOGIN is user:password@HOST if it needs a login. MAIL_FROM is the sender's address, and SITE_URL is where a mail's links lead.
