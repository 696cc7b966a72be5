# Expected and Found

Guest reviews for a jungle lodge, taken once before the boat trip and once after, to tell poor service from misleading promises.

- **Guests** rate what they expect of the boat ride, rooms, food and wildlife, and say who sold them the trip. Those answers are sealed when they arrive. After their review, they see the two side by side.
- **Managers** add guests, correct who sold a trip, mark arrivals, send reminders and keep the list of agents. They see the gap for each subject and agent, what it suggests, how it has moved by month, and what guests wrote. Each seller has a page, and a sheet to print for the agent. Managers can download it all as a spreadsheet.
- **Admins** are managers who also give out roles. Any admin can demote or disable another.

**Take care when giving an agent more than one sheet.** Each hides any figure from fewer than three people, but comparing two can give away one guest's ratings. An agent who has one sheet from 9 guests and another from 10 can work out roughly what the tenth said.

NOTES.md has the rules, and the questions that are still open.

## Limits

- The desk can't move a trip to another seller after arrival, since a manager could then move a bad review after reading it.
- Adding a guest's address again keeps its first name, unless its invitation is withdrawn first.
- An address can't be corrected after arrival, and refused mail isn't shown.
- One repeat guest's trips can tip a verdict.
- "Assign" also takes trips that gain the name while it asks.
- Agents' names that only look alike are different agents.
- A guest who becomes a manager can finish their trip.
- Being added by the desk empties a guest's unsaved first form.

## Starting it

    ADMIN_EMAIL=you@example.com ADMIN_PASSWORD=a-long-password stet run --watch

Open http://127.0.0.1:8081 and sign in as that admin. To try it as a guest, create an account in a private window. Mail is printed in the terminal. It needs Node 22.15 or later. The server also starts with no settings, but then has no manager.

    stet prove              # proves the claims
    stet test --scripts     # runs the tests, which need Chromium, and tries the built server
    stet accept             # records the stored types, after they change

Start reading at src/state.stet, which has the data and its rules, and src/access.stet, which says who sees what. src/gaps.stet adds up the gaps, and src/judging.stet says what they suggest. The page starts in site/src/app.stet.

## What's proved

The proofs take Stet's store and sign-in on trust, and are about calls that return. They say nothing of timing or panics, or of rows that another release saved.

A **seller** is a listed agent, or direct bookings. A **typed name** is what a guest gives when they don't find their agent on the list.

**Saved data,** for every change that the server can make. These are also checked at each change.
- Only a manager marks a guest as arrived, and that's never undone.
- After arrival, expectations never change, and the trip can't be removed or given another date.
- Once an arrived guest's trip counts for a seller, it counts for that seller for good, whatever names are assigned or agents renamed. That includes a typed name that's on the list. An arrived trip with any other typed name can still come to count for an agent. It's only tested that a rename is accepted, and that an upcoming trip's listed name can't be assigned to another agent.
- Only a trip's guest writes its expectations and its review. The review comes after arrival, and is never changed or removed.
- Only a manager changes someone else's trip, including who sold it.
- Removing a trip deletes its expectations.
- Only a manager changes the list of agents, or someone else's name. No agent is removed, and a trip is only given one who's on the list.

**Answers**
- Expectations and reviews are saved just as they're sent. A guest's review of their own trip is accepted if they've arrived, haven't reviewed it, and have rated something. That the other calls accept valid requests is only tested.
- The server sends nobody a trip's expectations between its arrival and its review, apart from the repeat that's under "Where the seal stops". Before arrival only its guest gets them. After the review, its guest and the managers get both sets of answers, and nobody else does.
- A guest is sent all of their trips, and a manager who opens a reviewed trip gets its review.
- The answers that are sent for a trip are the ones that were saved for it, with the expectations as "expected" and the review as "found".
- No mail can read saved answers, and only eight kinds of request can. Their replies and refusals give away nothing about answers that the caller may not see (src/secrecy.stet), though managers can tell whether a guest has answered. Nor can sealed answers be opened by copying them to another trip. It's only tested that no other request says whether a guess at the answers is right.

**"Change who sold it"**
- It gives that one trip the chosen seller. Nothing else about the trip changes, and nor does any other trip, name, agent or answer.
- It saves nothing unless the trip still has the seller that the request says the manager saw. Before arrival, it then accepts direct bookings and any listed agent, and nothing else.
- After arrival, this action never moves a trip that already counts for a seller.
- These are only tested: that it sends no mail, that it accepts an agent for an arrived guest's typed name, that the dialog follows its trip and sends the seller that was shown, "Sold by" on a new guest, and that a guest's open form doesn't put the old seller back.

**Gaps,** as the server sends them
- A report is made from each reviewed trip of its period, just once, under its own agent, whether the guest chose that agent or typed their name. A listed agent's figures carry that agent's name. The day that a period begins, today's date at the lodge, and the other names that are shown are only tested.
- The totals for a subject, for each agent and for each month come from just those guests who rated it both times on one trip. An average is right to the nearest tenth. Which months are shown is only tested.
- One guest's gap is found minus expected, and there's none unless they rated the subject both times. That holds for the side-by-side cards, the remarks and a row of the spreadsheet, whose cells are in the right order. Which remarks are listed, and putting the rows into the file, are only tested.
- Someone who came several times counts as one guest, but each of their trips counts in the averages.
- "Work at the lodge", "Likely oversold", "Lives up to it" and "Too few reviews" are each given exactly when their rule in NOTES.md is met. Choosing between "Mixed" and "Too early to say why" is only tested.
- A seller is named as likely to oversell exactly when their guests' average gap is below zero, and below everyone else's, by more than is put down to chance (the "bar" in NOTES.md). That takes at least three guests on each side.
- The lodge is never blamed on one seller's guests alone. For this and the other verdicts, it's only tested that unlisted names are kept apart from each other, and that none counts as a seller.
- A seller's page and sheet have their guests' totals and everyone else's. The page's notes, the sentences, and that the sheet fits one A4 page are only tested.
- The sheet leaves out any figure from fewer than three people. The only name on it is the seller's, and the only date is today's. A figure can still show what each guest said, as when they all gave a 1.

**Reminders**
- Each try to send one first looks at the trip, and sends nothing if it has gone, if its guest has answered or is disabled, or if they've arrived and haven't been reminded since. A mail that's already on its way to the relay isn't called back, and invitations aren't covered. That a reminder which is still wanted arrives at its guest's address, and replaces an earlier one, is only tested.

## What's only tested

Everything else, including all of the page: how each screen picks, words and draws its figures, and that a link to one trip never shows or saves answers for another. So are the other mail, and that guests are refused the managers' calls. The tests also cover stale screens, lost replies, crashes, and races between two managers, between two reviews, between a save and the arrival, and between managers and a guest who all choose a seller. One plays a scene twice with different sealed expectations, and fails if any reply lets the guest, a manager or a stranger tell which.

test/large_lodge.mjs asks the built server for the gaps, a subject, and a seller's page and sheet, with 20,000 reviews whose notes are all 500 unaccented letters long. Each takes a tenth to a quarter of a second. It also searches the desk's list of them, changes one's seller, and renames an agent whose name 18,000 of them have typed. A report holds its period's reviews in memory, and is refused if it needs more than the 256 MB that a request may use.

## Where the seal stops

The server doesn't read out expectations between an arrival and its review. It does repeat its reply to a save from before the arrival, if the very same request is sent again within a day, but that request has the answers in it.

A page that was opened earlier already has them, and all that it does about that is only tested (site/src/seal.stet). It takes them off the screen when it hears of the arrival, and doesn't quote or store an unsaved edit. It covers them while it's hidden, offline, signed out or can't reach the server, and only uncovers them once the server has said that there's been no arrival.

A page that's in view at the arrival still shows them until it notices. That takes a few seconds if the server refuses connections, and about 40 if the line dies with no sign. The same goes for a computer that wakes without having hidden the tab. Covered answers stay in the page's memory, where a browser's developer tools can read them, and nothing stops a guest from keeping a copy before they arrive.

## Stet's parts

The page uses the starter's look, data_table, dialog, toasts, tabs, menus, icons and drafts. It leaves combobox, since a lodge has few agents and a phone's own select suits that, and tooltips, since every figure is printed beside its drawing. A seller's figures are plain tables, since they have two fixed rows and a cell that spans the columns. Stet has no part for charts, so those are plain HTML and CSS.

## Putting it online
Stet's pages are experimental.

For a hosting service, run `stet release --verify --target x86_64-linux-gnu` and then `stet deploy docker`, which adds a Dockerfile and out/backup. Ship everything in out/, and give it these settings. `stet doc DEPLOY BACKUPS` has the rest.
- HOST=0.0.0.0 serves other machines, and PORT is 8080 by default. HOSTS lists the names that people call it by, separated by commas, such as notes.example.com or a router's nas.lan or nas.fritz.box. The server refuses any other, apart from an address or a local name such as localhost.
- STET_BEHIND_PROXY=https says that a proxy in front of it handles TLS. With no proxy, as on a local network, set it to `none`. Passwords and cookies then travel unencrypted.
- DATA is the folder that it saves in, which has to be on a disk that lasts. After the first start, set DATA_THERE=1, so that it won't start empty if that disk is missing. Back it up with `out/backup --from FOLDER --to NEW_FOLDER`, and never with cp.
- ADMIN_EMAIL and ADMIN_PASSWORD add an admin. Use an address that's yours, since its mail can reset the password. If no admin can sign in, a new address adds another.
- SMTP is the mail relay's HOST:PORT, and SMTP_LOGIN is user:password@HOST if it needs a login. MAIL_FROM is the sender's address, and SITE_URL is where a mail's links lead.
