# Tunnel log

A shared shift log for a laundry's tunnel washer. Operators record each load as it goes in, and engineers record faults, often afterward. From those two lists it works out what's in each of the 12 compartments, which loads a fault holds, and each customer's weight. The shift lead releases held loads or has them rewashed. NOTES.md has the rules.

    ADMIN_NAME=Lena ADMIN_EMAIL=lena@example.com ADMIN_PASSWORD=choose-your-own stet run --watch

Open http://127.0.0.1:8081, and sign in with those as the first shift lead. An empty log offers to load a sample shift. Invite the crew on the People screen: `stet run` prints the mail that it would send. It needs Node 22.15 or later. Before a change lands, run `stet prove --thorough` and `stet test --thorough --scripts`.

## What's proved, and what's only tested
| Rule | How we know |
|-|-|
| Only operators and leads log loads, only engineers and leads log faults, and only a lead releases a load, orders a rewash or ends a shift early | Proved for every mutation |
| Nothing is erased, and a correction keeps the original | Proved for every mutation. That the screens show the original is only tested |
| Each load pushes the others one along, and a fault touches just the loads that sat in its compartment during it | Proved for any list of pushes. Reading the right pushes from the log is only tested |
| An Until covers the whole of its minute up to when it's saved, and none of the next | Proved for the function that works out the end. That a new fault, a correction and the preview use it, and that an Until that's left alone stays exact, are only tested |
| A load is held exactly when a fault touched it that it hasn't been cleared of, and it doesn't count as washed unless it was released from each one | Proved for the function that decides. Finding its faults and the lead's latest decision is only tested |
| A customer's totals count each load that they're given once, and a rewash adds nothing | Proved for the adding up. Picking a shift's loads, and following each to its latest rewash, are only tested |
| Names that differ only in capitals, or in spaces at the ends, are one customer | Proved for the adding up and for the function that lists customers, given that Stet's `unicode.name_key` matches such names. That each screen's lists and filters agree is only tested |
| No fault's hold on a load ends except by a lead's hand. Linen goes round again only on the lead's order, once for each. Nobody writes in someone else's name | Checked at every change, which isn't saved if it breaks one, and tested |
| Simultaneous entries get one order, and a lost reply or a crash doesn't add a load twice | Tested |
| A visitor sees none of the log, and only a lead sees email addresses | Tested |

src/survey.tests covers the joins between the proved parts, by playing made-up shifts through the mutations and through a plain model of the tunnel. The model also says which changes only a lead may make. The proofs take the store's word for how it keeps rows. Nothing about the page is proved.

## Finding your way
- src/state.stet is what's saved, src/rules.stet says how it may change, and src/access.stet says who may do what. The whole crew may read every table, so none is private.
- src/tunnel.stet says where each load was, src/standing.stet when one is held, and src/totals.stet adds up the weights.
- No position or hold is saved. src/survey.stet works them out for each query, which is why a backdated fault takes effect at once. The cost grows with the number of faults: with 100,000 loads and 1,000 faults, a query took under 40 ms, and previewing a fault that touched every load took under 200 ms.
- site/src/ is the page, and share/ has the types that both sides use.

The page uses Stet's look, data table, dialogs, toasts, menus, combobox, avatars and icons. It leaves out tabs, since each screen has its own address, and tooltips and shortcuts, since they don't help on a touch screen by the washer. The strip is drawn by hand, as no part is like it.

## Putting it online
Stet's pages are experimental.

For a hosting service, run `stet release --verify --target x86_64-linux-gnu` and then `stet deploy docker`, which adds a Dockerfile and out/backup. Ship everything in out/, and give it these settings. `stet doc DEPLOY BACKUPS` has the rest.
- HOST=0.0.0.0 serves other machines, and PORT is 8080 by default. HOSTS lists the names that people call it by, separated by commas, such as notes.example.com or a router's nas.lan or nas.fritz.box. The server refuses any other, apart from an address or a local name such as localhost.
- STET_BEHIND_PROXY=https says that a proxy in front of it handles TLS. With no proxy, as on a local network, set it to `none`. Passwords and cookies then travel unencrypted.
- DATA is the folder that it saves in, which has to be on a disk that lasts. After the first start, set DATA_THERE=1, so that it won't start empty if that disk is missing. Back it up with `out/backup --from FOLDER --to NEW_FOLDER`, and never with cp.
- ADMIN_EMAIL and ADMIN_PASSWORD add a shift lead, and ADMIN_NAME is their name in the log. Use an address that's yours, since its mail can reset the password. If no lead can sign in, a new address adds another. Any lead can demote or disable the rest.
- SMTP is the mail relay's HOST:PORT, and SMTP_LOGIN is user:password@HOST if it needs a login. MAIL_FROM is the sender's address, and SITE_URL is where a mail's links lead.
