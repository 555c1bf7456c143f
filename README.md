# Tunnel log

This is a web app in which a laundry's crew keeps the log of its tunnel washer. When a dosing pump turns out to have been dry since ten, it says whose linen went through without detergent, and which of it has already left.

A tunnel washer is a row of compartments, and each load that goes in pushes the others one along. Operators record the loads, and engineers record faults, often afterward. From those two lists the app works out what's in each compartment, and *holds* every load that a fault touched. The shift lead then releases each held load, or has it rewashed. Operators also record deliveries, so linen that has to come back is listed *to recall*.

## Try it
You need Stet, and Node 22.15 or later. Start the app from this folder:

    ADMIN_NAME=Lena ADMIN_EMAIL=lena@example.com ADMIN_PASSWORD=choose-your-own stet run --watch

Then trace a fault in the sample shift:
1. Open http://127.0.0.1:8081, and sign in as lena@example.com with the password choose-your-own. Lena is the first shift lead.
2. Press "Load a sample shift", and then "Load it". The first screen, which is called the board, now shows a full tunnel. It warns of "7 loads held" and "2 loads to recall".
3. Choose "Faults", and then "Fault 2: Detergent pump ran dry". It touched loads 38 to 45. Load 38 is already waiting for a rewash, and the other seven are held.
4. Look under "To recall" on that screen. Loads 39 and 40 left for Riverside Spa on delivery 3, before the fault was found, and weigh 100.0 kg together.
5. Press "Mark returned" beside load 39, give a reason, tick "Wash it again", and press "Mark it returned". Only load 40 is now to recall, and load 39 is on the board's list to rewash.

The log is kept in the folder data/, and nothing in it is ever erased. So stop the app and delete that folder before you start a real log.

## Using it
The lead invites the crew on the People screen. While you're trying the app, `stet run` prints the mail that it would send.
- **An operator** records each load on the board as it goes in, and sends ready linen from the Deliveries screen. They mark a load returned from its own screen, its delivery's or any list of recalls.
- **An engineer** presses "Record a fault", and gives its compartment and times. The loads that it touched are held at once.
- **The shift lead** can do both jobs, decides on the loads on the Held screen, and hands over the shift. To have a stained load washed again with no fault, they press "Wash it again" on its screen, or tick that as they mark it returned.

If a load that's away is held, or is ordered rewashed, the board warns everyone and links to the list of what to recall. NOTES.md has the other rules, and [Limits](#limits) says where they stop.

## What's proved, and what's only tested
Stet's compiler proves some rules for every possible input. The others are tested on examples and on made-up shifts. In short, it's proved that the server holds just the loads that a fault touched and the lead hasn't cleared, sends only linen that's ready, recalls just what has to come back, and erases nothing from the log.

The proofs are about the server, and start from what was saved. These gaps go for every rule below:
- **Everything on the page is only tested:** what a screen shows and in what order, who gets each button, and that a form sends what the person saw and chose.
- **It's only tested that a load, a fault or a correction is saved as it was given,** and with the right time. A proved hold is only as right as the times in the log.
- **It's only tested which names are one customer.** The rules and the totals are proved to match names in one way, but not that this ignores just capitals, spacing and the shape of an apostrophe.
- **It's mostly only tested that a fair request is accepted.** That's proved of the "Wash it again" button and of feeding a rewash back in, apart from the checks below the table.
- The proofs follow a log from empty. Rows that an earlier build saved were checked as they were written, and aren't checked again.

| Proved | Only tested |
|-|-|
| Only operators and leads log loads, send them or mark them returned. Only engineers and leads log faults. Only a lead releases a load, orders a rewash, ends a shift early or corrects its start | Signing in, and who has which role |
| Nothing is erased, a correction keeps the original, and nobody writes from someone else's account | Which name is shown for an account |
| Each load pushes the others one along. The strip, and each load's compartment, follow the log by time and then by number | The times that a load's screen gives for each compartment |
| A load is held exactly when it sat in a fault's compartment during it, and the lead's latest decision hasn't cleared it of that fault. The list of holds has just those loads, and a fault's screen has just those that it touched | That no load is listed twice, and the customers and counts in the list of faults and the preview |
| A fault's Until covers the whole of its minute, up to when it's saved, and none of the next | That a new fault, a correction and the preview all go by this, and that an Until that's left alone stays exact |
| A load is Washed or Released just when it's out, isn't held, and has no order to rewash. With an order, it's To rewash until it goes back in, and then Rewashed | Telling an empty pocket from a struck entry |
| Release or Rewash ends the holds on the loads that the lead chose, and on no other | That it's saved as a release or a rewash, as they chose, and which holds come back when a decision is taken back |
| No release or order to rewash, even by a ticked return, ends a hold unless the request has that fault with the same compartment, kind and wording, and times that cover its own. "Wash it again" on a load's screen ends no hold, and nor does taking a decision back. The sample's decisions are left out | That the request has just the faults that the dialog showed, and that those are the ones that held the load when it opened |
| A release covers just the facts that the lead was shown. The fault must still have the same compartment, kind and wording, start no earlier and end no later. The load must still have the same customer and kind of linen. A release from an earlier build goes by the compartment and kind alone | |
| "Wash it again" on a load's screen is accepted just when a lead gives a reason and the load is Washed or Released. It saves their name, the time and the reason. The load is then waiting, and is to recall if it's away | |
| A return and the rewash that's ticked with it are both saved or neither is, with the same name, time and reason. The load is then waiting. A return orders nothing if it's unticked, or its load is already waiting | That a crash keeps the two together |
| Linen goes round again only on the lead's order, and once for each order. The waiting list has just the loads that have yet to, and one can go back in exactly when it's out and isn't away | |
| Adding up a customer's kilos counts each load once, in one column, and a rewash adds nothing. No correction gives a rewash a weight of its own | What goes into the sums: which loads are a shift's or a fault's, how each one's latest trip stands, and whether it counts as Rewashed or Sent. The Total column, and the kilos of all customers together |
| Only ready loads are sent: those that are out of the tunnel, and aren't held, ordered rewashed or away. Linen that's waiting to be washed again is never ready, under any of its numbers. The server finds just the ready loads | Each customer's ready kilos, and the filter and pages of the ready loads |
| A delivery has each load that was ticked and no other, with the customer, kind and weight that were ticked. No delivery or return is changed or erased | That a delivery has one customer, and its number, time and note |
| Linen is never away on two deliveries at once, even under two numbers. An away load isn't struck out, and doesn't go in again | |
| The recalls are just the away loads that are held or waiting for a rewash, each with its delivery and its details as it was sent. A fault's screen has just those that it touched | Each customer's kilos to recall, and the board's count and kilos |
| The list of future loads has just those that aren't struck out and are more than a minute ahead of the server's clock | |
| The list of future shifts has just those that start more than a minute ahead of the server's clock. No handover starts such a shift | That a handover is refused while there's one |
| A shift's corrected start isn't in the future, before the previous shift's or after the next one's. Correcting it changes no other shift, and no load, fault or hold | That the logs and kilos then go by it, and that each load is in exactly one shift |

The next rules are checked at every change, which isn't saved if it breaks one. It's proved that the checks catch every such change. That the change is then refused, and what the refusal says, are tested.
- No fault's hold on a load ends except by a lead's hand.
- Only the lead changes the customer, kind or weight of linen while it's held, waiting for a rewash or away.
- No change puts a rewash in the tunnel before its load is out.
- Linen that's away now isn't in the tunnel now.
- Only a load that's ready is sent, whatever code sends it. The sample skips this check, but sends its loads as an operator does.

These are only tested:
- Only a lead moves a rewash to before it was ordered, only a lead names people, and shifts stay in order. All three are checked at every change too.
- Nobody joins by an invitation whose recorded sender has since been disabled or demoted. It's also checked at every change that each open invitation's sender, if that's known, is still a lead.
- Simultaneous entries get one order, and a lost reply or a crash doesn't add or send a load twice.
- When two people act on a load at once, it ends as if one had come first. The tests race decisions, new faults, rewashes, deliveries, returns and strikes.
- A device's clock changes no time that a form fills in or chooses. The compiler also checks that the page's code never reads it.
- A visitor sees none of the log, and only a lead sees email addresses.
- Which shift a load or a fault is in, when a shift starts, and the limits on a typed time.

src/meaning.stet says what "held" and the other words mean, so read it, and `grants` in src/standing.stet, to see just what's proved. The proofs take the store's word for how it keeps and walks its rows. They don't have its word that an index has each load only once, so src/timeline.stet checks that as it reads.

src/model/ plays made-up shifts through the mutations and through a plain model of the program. It compares the strip, the holds, the waiting list, the ready loads, the deliveries, the recalls, and each shift's and each fault's loads and totals. The model also says which changes are refused, and which only a lead may make.

## Limits
What can be entered:
- The tunnel has 12 compartments, and a load weighs from 0.1 to 100 kg. A customer's name can have 60 characters, and a note, a reason or a fault's wording can have 300.
- A time that's typed is a whole minute. It can't be in the future, or a year ago or more, which catches a mistyped year.

Customers' names:
- Turkish capitals (Işık, IŞIK) or an invisible mark, as pasted text can carry, make a second customer until the name is corrected. A name can even be only such a mark.
- A name that starts with an accented letter is listed after Z.

Wrong clocks:
- A time that's typed from a wrong clock is saved as typed. A form's own times, such as "Set it to now", come from the server. But a browser's date picker opens at the device's time, and what's picked there counts as typed.
- If the server's clock has been ahead and is put right, new loads keep the future time, and a fault can miss them. The board and the fault form name any load that's more than a minute in the future, until its time is corrected. The warning also goes once that time comes, and a wrong time that has already passed can't be noticed.
- A shift that began meanwhile starts in the future too, so new loads are missing from the board's log and kilos. The board names it, and nobody can hand over, until the lead presses "Correct its start" on that shift's screen. If there are several, correct the earliest first. That warning also goes once the time comes, and the start can still be corrected afterward.

Holds and rewashes:
- **A stained load that an operator marks returned is ready to send again,** until the lead presses "Wash it again". The lead can do that while it's still away.
- Mending a typo can hold a released load again. That happens if it's in the fault's wording, or if it makes the name another customer's.
- Once a load's rewash has gone in, an operator can change its customer, kind or weight. The change stays if they then strike that rewash out, so that the load is waiting again.
- Only the present is checked for linen that's both away and in the tunnel. So a correction can move a rewash to a past time when its linen was away.

Data from an earlier build:
- **Loads that were saved before deliveries were added count as never sent.** Those that are Washed or Released show as ready, and no fault recalls them, so the paper dockets are still the record of where they went.
- **An invitation from a lead who was removed before senders were recorded stays open,** until a lead is next disabled or demoted, it's withdrawn by hand, or its week is up. So after upgrading, look over the invitations on the People screen.
- A release that doesn't record what the lead was shown lasts as long as its fault keeps the same compartment and kind.
- An earlier build can't open a log that has deliveries, an open invitation or a corrected shift, so going back takes a backup.

Speed:
- Each query takes longer as the faults, releases and rewashes add up. With 100,000 loads, 1,000 faults, 10,000 releases and 2,000 rewashes, the list of holds took about 55 ms, an operator's correction about 120 ms, and previewing a fault that touched every load about 600 ms.
- With 20,000 loads ready or away, the Deliveries screen's queries took 40 to 80 ms. If a fault holds all 20,000, the recalls take about half a second, as they're sent whole, like the holds. slow/many_loads.py measures those.

## Finding your way
The server is in src/, the page is in site/src/, and share/ has what both use. Before a change lands, run `stet prove --thorough` and then `stet test --thorough --scripts`. AGENTS.md has the conventions.
- src/state.stet is what's saved, and src/access.stet says who may do what. The whole crew may read every table, so none is private.
- src/rules.stet lists the rules that every change has to pass. Each is a function in src/rules/.
- src/tunnel.stet says where each load was, src/standing.stet says when one is held, and src/totals.stet adds up the weights. src/proofs/ has the lemmas.
- No position, hold or recall is saved. src/survey.stet works them out for each query, which is why a backdated fault takes effect at once.
- src/holds.stet has the lead's decisions. src/rewashing.stet has the waiting list, and the orders to wash a stained load again.
- src/ready.stet says what's ready, src/sending.stet sends it, and src/returns.stet marks it returned. src/deliveries.stet and src/recalls.stet list what has gone and what has to come back.
- A form gets the time from src/server_clock.stet, and src/typed_times.stet checks one that's typed.
- Tests are beside the code, in files that end in .tests. Their shared helpers are in src/helpers/.

The page uses Stet's look, data table, dialogs, toasts, menus, combobox, avatars and icons. It leaves out tabs, since each screen has its own address, and tooltips and shortcuts, since they don't help on a touch screen by the washer. The ready loads have their own tick boxes, since the table's selection forgets a row that leaves the list, and the rest of a delivery would then go without it. The tables of ready, held, recalled and sent loads are told to use cards only below 768 pixels, so that an upright tablet gets rows. The strip is drawn by hand, as no part is like it.

## Putting it online
Stet's pages are experimental.

For a hosting service, run `stet release --verify --target x86_64-linux-gnu` and then `stet deploy docker`, which adds a Dockerfile and out/backup. Ship everything in out/, and give it these settings. `stet doc DEPLOY BACKUPS` has the rest.
- HOST=0.0.0.0 serves other machines, and PORT is 8080 by default. HOSTS lists the names that people call it by, separated by commas, such as notes.example.com or a router's nas.lan or nas.fritz.box. The server refuses any other, apart from an address or a local name such as localhost.
- STET_BEHIND_PROXY=https says that a proxy in front of it handles TLS. With no proxy, as on a local network, set it to `none`. Passwords and cookies then travel unencrypted.
- DATA is the folder that it saves in, which has to be on a disk that lasts. After the first start, set DATA_THERE=1, so that it won't start empty if that disk is missing. Back it up with `out/backup --from FOLDER --to NEW_FOLDER`, and never with cp.
- ADMIN_EMAIL and ADMIN_PASSWORD add a shift lead, and ADMIN_NAME is their name in the log. Use an address that's yours, since its mail can reset the password. If no lead can sign in, a new address adds another. Any lead can demote or disable the rest, which withdraws their open invitations.
- SMTP is the mail relay's HOST:PORT, and SMTP_LOGIN is user:password@HOST if it needs a login. MAIL_FROM is the sender's address, and SITE_URL is where a mail's links lead.
