# Reviews

## 2027-01-08, at d0489fe

I found four bugs, of which the first matters most. None is in "Wash it again", and none loses data or lets held linen be sent.

**What I tried.** I drove the built server from Chromium, and used scenes where the clock had to move.
- On the page: double clicks, Back with a dialog open, ordering and taking back a rewash three times, dialogs that someone else overtook, and two corrections of one fault at once.
- Odd names, weights, dates, reasons and addresses, a visitor, a disabled operator, and inviting an address that's in use.
- 6,000 random steps from four callers at once, with the server killed partway. Nothing panicked, each load that it had accepted was there, and the kilos, ready loads and recalls agreed with the log.
- The tables from 768 to 1180 pixels wide, with five-digit load numbers. Nothing was cut off at 768.

I didn't try data that an earlier build saved.

### Bugs, worst first
The examples start from the log in the ticket's cases: it's 10:00 on March 1, and loads 1 to 20 went in every three minutes from 9:00.

**1. A shift that starts while the server's clock is ahead leaves the board's log and kilos empty, and nobody can mend it.**
- Input: the server's clock jumps 30 days ahead, and load 21 is recorded. The clock is put right, and the lead corrects load 21 to 10:00, as README.md says to. Load 22 is recorded.
- Right answer: the board's log and "Kilos this shift" have load 22, or do once the lead has handed over. SPEC.md has everyone see the log and each customer's weight, NOTES.md says that the lead ends a shift by starting the next, and README.md gives correcting the loads as the cure for a wrong clock.
- What it did: the board said "Shift 2, since Mar 31, 10:00 AM", with no rows in its log or its kilos, and no warning. Handing over gave "Shift 3, since Mar 31, 10:00 AM", which was empty too, and still was after another load two days later. All 24 loads were in shift 1, which now lasts until March 31, so no shift in that month can have its own totals.
- An hour is enough. With the clock an hour ahead, the lead hands over, and the clock is put right. A load at 10:03 isn't in the board's log or kilos, and nothing warns of it.

**2. Sorting by time shows loads that share a time in the wrong order.**
- Input: add three missed loads, each at 9:59, which become loads 21, 22 and 23. On the board, press the log's "Time" heading, to read it oldest first.
- Right answer: 19, 20, 21, 22, 23, as the strip has them. SPEC.md says that simultaneous entries get one order that everybody sees, and NOTES.md that loads go by time and then by number.
- What it did: 19, 20, 23, 22, 21. The holds do the same when "Went in" is sorted newest first, and gave 21, 22, 23, 20. The holds themselves were right.

**3. A Turkish name in capitals is a second customer.**
- Input: record one load of 50.0 kg for "Işık Otel", and one for "IŞIK OTEL". Push them out with 12 empty pockets, and send both.
- Right answer: one row of 100.0 kg, and one delivery. NOTES.md says that names that differ only in capitals are one customer.
- What it did: two rows of 50.0 kg, and "Load 22 is for another customer than load 21, so nothing was sent." "İpek Otel" and "ipek otel" get a row each too.

**4. Looking at a load unticks the delivery that's being put together.**
- Input: on the Deliveries screen, tick loads 5 and 6, open load 7 by the link beside its box, and go Back.
- Right answer: loads 5 and 6 are still ticked. NOTES.md says that a ticked load stays ticked until it's sent or unticked.
- What it did: nothing was ticked, and the screen said "Tick one customer's loads."

### For the owner to decide
I saw each of these. They may be as you want them, but each could hurt someone.
- **A stained load that an operator returns can go straight out again.** An operator returned load 2 with the reason "Stained", and then sent it as delivery 2. Only the lead has the box, which is the open question in NOTES.md.
- **An operator can move a rewash to a time when its linen was away.** Load 1 was ordered rewashed at 10:00, while it was away. It was returned and fed back in at 10:42, and an operator then moved that to 10:02. It was Washed at once, and was sent. Should that be refused, or be the lead's to do, like a move to before the order?
- **An operator can change waiting linen in three steps.** They fed load 4 back in, corrected it to another customer and 5.0 kg, and struck the rewash out. It was then waiting with the new details, though only the lead may change waiting linen. Each step is in the log, in their name.
- **The warning of future loads goes by itself, and a load that a fault missed is then Washed.** A wrong clock gave 11:00 to load 22, which went in at 10:03. A fault in compartment 1 from 10:04 to 10:05 held load 20 and not load 22. After 11:00 there was no warning, and load 22 was Washed. README.md gives this limit.

## 2027-01-08, at 69f97a8

A second review of the same code, looking where the first didn't. I found two more bugs. The first lets linen that a fault touched be sent, and the second is small. I didn't try the four above again.

**What I tried.** I drove the built server from Chromium.
- Data that four earlier builds saved (45d6fb5, 7bd5aca, 0b4d0a6 and 302d02d), with their pages left open over the upgrade. Every load and hold was kept, and an old page either saved or said to reload. A build from before deliveries refused a log that had some, and harmed nothing.
- Devices with a wrong clock, other zones, the hour that spring skips, and weights typed in German, French and Arabic.
- Accounts: two leads demoting each other at once 150 times, which always left one, links that were replaced or withdrawn, a new ADMIN_EMAIL, and signing out with two tabs open.
- A half-typed Until, "It's fixed now" during someone else's correction, two corrections of one load, the log's search, and filtering the holds with some ticked.
- Releasing 12,000 held loads at once from the page, which took about a second.
- A network with a delay of 1.2 seconds. Of 12 quick presses of "Empty pocket", 5 were saved, since a page drops a press while it's saving.

I didn't try a backup, or a real mail relay.

### Bugs, worst first

**1. On a device whose clock is slow, "Set it to now" ends a fault early, and linen that it touched can be sent.**
- Input: the log in the ticket's cases, at 10:00 by the server's clock, which is right. The engineer's tablet is five minutes slow. They record a dosing fault in compartment 1 from 9:50, and press "Set it to now". An operator or the lead then records 12 empty pockets, and sends load 20.
- Right answer: loads 17 to 20 are held, as they are from a tablet with the right time, or else the engineer is warned. Load 20 had been in compartment 1 since 9:57, and was still there when they said that the fault lasted until now. SPEC.md holds every load that sat in the compartment during a fault.
- What it did: it filled in 9:55, gave no warning, and held only loads 17 to 19. Load 20 was sent. README.md and NOTES.md warn only of the server's clock.
- On a tablet that's five minutes fast, the same button fills in 10:05, and the fault is refused with "That time hasn't come yet."

**2. A customer whose name starts with an accented letter is listed after Z.**
- Input: one load each for "Eden Inn", "École Pasteur" and "Zenith Spa". Push them out, and open Deliveries. Then send each, record a fault that touches all three, and open the recalls.
- Right answer: École Pasteur, Eden Inn, Zenith Spa, as the holds' Customer filter has them. NOTES.md says that both screens list customers from A to Z.
- What it did: Eden Inn, Zenith Spa, École Pasteur, on both screens and in the board's kilos.

### For the owner to decide
I saw each of these. They may be as you want them, but each could hurt someone.
- **A disabled lead can get back in by an invitation that they sent.** Bo, a lead, invited another address as a lead, and Lena then disabled Bo. The link still worked, and made a new lead. Should disabling someone end their open invitations? Until then, whoever disables a lead has to withdraw those by hand.
- **A release from an earlier build outlasts a worse fault, and that load can now be sent.** Load 1 was released from "Pump low" under 7bd5aca. After the upgrade, an engineer corrected that to "Pump dry". Load 1 stayed Released, and an operator sent it. You asked for those releases to keep the old rule, but that was before deliveries, and the load's screen doesn't say that its release is of the old kind.
- **A pasted name with an invisible mark is a second customer.** "Harbor Hotel" with a left-to-right mark (U+200E) at its end, which copied text can carry, got its own row on the Deliveries screen, and the two rows look the same. NOTES.md doesn't list such marks among what's ignored.
