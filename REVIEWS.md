# Reviews

## 2027-01-09, at 03dc959

Tried on the built server: a stranger and a visitor on managers' calls and on someone else's trip, a repeat, three callers starting one trip, a kill and restart, odd names, notes, dates and paging, formulas in the spreadsheet, and up to 28,000 reviews. Tried on the page: a guest's open form against the desk's change (lost reply, hidden tab, Back, reload), dialogs whose row changes, a session that ends, and printing a sheet with notices showing. Three bugs turned up. None gives a wrong gap or loses a saved answer.

### Bugs

**1. Signing in again shows sealed expectations.**
- Input: Ann has her saved expectations open, in a tab that stays in view. Her session ends, as when she changes her password on another device, and "Sign in again" takes the form's place. A manager marks her as arrived. A minute and a half later, she signs in there.
- Right: she never sees them. That's SPEC.md and rule 4, and NOTES.md says that a form which is returned to stays covered until the server has said that she hasn't arrived.
- Seen: her ratings and notes come back uncovered, under "You can change them until you arrive", until the server's next reply. In Chromium that was 0.6 s with 600 ms of latency, and 2 s with 2 s. In a scene, use `tab.set_network(:lost_request(1000), only: "/_calls/trips/")` before "Sign in", and they show for about 3 s. They also showed 10 minutes after the arrival, but not 30 minutes after it.

**2. "Add a guest" drops the name that's typed, if that address was invited before.**
- Input: a manager adds "Bo Silva" with ann@example.com by mistake, and removes the trip. The invitation is never opened. They then add "Ann Costa" with ann@example.com. Correcting a misspelled name that way does the same.
- Right: the row says Ann Costa, or else the manager is told that the name wasn't used. The form requires a name, nobody has taken up the account, and reviews are meant to carry their guest's name.
- Seen: "The guest is added", and the row says Bo Silva. Ann accepts, and her account and her review in the spreadsheet are Bo Silva's. No screen can rename her after that.

**3. "Change who sold it" can name the wrong seller, and refuse every save.**
- Input: Hal's trip is Otter's. A manager searches the Guests screen for "otter", and opens the dialog on his row. Another manager gives the trip to Heron. The first chooses direct bookings and saves, is told that it has changed, and saves again.
- Right: the dialog says Heron Travel, and the second save works, as it does with no search. NOTES.md says "They can then save again."
- Seen: it still says "It now says Otter Tours", and each save is refused with "Someone else has changed who sold this trip", until it's closed. The same happens with no search, if 26 guests are sorted by "Sold by" and the change moves the row to page 2.

### For the owner to decide
- **Should a reviewed trip be able to leave its agent?** A review typed as "otter tours" counts for Otter. The desk refuses to move it, but the Agents screen gave it to Heron. And renaming "Tapir Trips" to "Tapir Trips Ltd" took a typed review off Tapir's page, with no warning. Guests of an agent who's no longer offered have to type the name, so this can be most of that agent's new reviews.
- **Should the desk be able to correct a seller after arrival?** It's refused, so a wrong agent that's noticed when the guest is at the desk keeps the blame for good. This and the last are the open questions in NOTES.md.
- **Should a choice be saved if the guest arrives while the dialog is open?** For an unlisted name it is, and can't be undone, though the dialog still says that the guest "can change this until they arrive".
- **May one sheet show what each guest said?** Three guests who all expected 5 and found 1 appear as 5.0, 1.0 and 3 guests, so an agent who knows who they are has their ratings. Rule 11's tests are met, but it promises that a sheet "never gives me away".
- **Should a guest's first form survive being added by the desk?** If a manager adds them while they're filling it in, all their unsaved ratings and notes go. They're told, but can't get them back.
- **Should an agent be able to look like another seller?** "Direct bookings" is accepted as an agent's name. So is a second "Otter Tours" that has two spaces, a no-break space or an invisible character, which would split that agent's guests.
- **Is the reports' memory limit high enough?** With every note 500 letters long, a subject's page is refused at 20,000 reviews if a fifth of the letters have accents, and at 28,000 if none do. The other reports and the spreadsheet still worked. A real lodge is far from that.

## 2027-01-09, a second review, at 6f4a961

This looked where the first didn't, and its three bugs still stand, since the code hasn't changed.

Tried on the built server: mail through a relay that refuses or defers some addresses, odd addresses, two admins demoting each other, a guest's address as ADMIN_EMAIL, two servers on one folder, and data that's linked, missing or cut short. Tried on the page: two guests on one phone, a review's draft (offline, after 20 days, and overtaken by another device or a new trip), an expired invitation, a demoted manager's open screen, the desk past midnight and on a page that empties, assigning typed names, Back from another site after the arrival, a distant time zone, and printing a sheet in dark mode. Two more bugs turned up.

### Bugs

**4. A reminder's link opens another guest's review, with no warning.**
- Input: Ann and Bo travel together, and have both arrived. Ann booked with Otter and expected 5 of the food, and Bo booked directly and expected 2. A manager reminds Bo. He opens his mail's link, `/?trip=` and his trip's id, on a phone that they share, where Ann is still signed in. He rates the food 2, and sends it.
- Right: he's told that the trip isn't this account's, or is asked to sign in. The link names his trip, the form says that it goes "under your name", and rules 1 and 8 say that only Ann writes her review, and that a gap is from one guest's two ratings.
- Seen: in Chromium, 390 pixels wide, the link shows Ann's form, with no name, address or date anywhere on the screen. His rating is saved as her review, and he's shown her expectations and notes. The spreadsheet has a gap of −3 for Ann and Otter, where his was 0 for direct bookings. Her own review is then refused with "You've already reviewed this trip", and nobody can undo it. His trip is still unreviewed.

**5. A card says that guests "expected little more than others" when they expected far less.** This is only the sentence: the figures are right, and the verdict follows NOTES.md.
- Input: three of Otter's guests expect 3 of the rooms, and find 1. Three who booked directly expect 5, and find 5. Open Gaps.
- Right: it says that they expected less than others, or no more. NOTES.md has this sentence tell the manager whether they expected more, which is the evidence for overselling.
- Seen: "Likely oversold", and "They expected little more than others did, so also check what they were given", of 3.0 against 5.0.

### For the owner to decide
- **Should one repeat guest be enough to name an agent?** Ann comes twice through Otter, and each time expects 5 and finds 1. Otter's two other guests, and three direct ones, find just what they expected. Otter is red, at −2.0 from 3 guests, and "Likely oversold", though only one person was let down. With one of her trips it would be −1.3, under the bar. README.md says that every trip counts, but rule 9 promises that nobody is blamed on fewer than three people.
- **Should the desk be able to mend a mistyped address?** If the relay refuses an invitation for good, the guest still counts as emailed, and no screen says otherwise. Once they're marked as arrived, the address can't be changed, nor the trip removed or the invitation withdrawn. It stays under "Arrived" for good, and they can never review it.
- **Should "Assign" move more trips than it asked about?** The dialog said "Count 2 trips for Heron? This can't be undone". A third guest gave the same name and arrived while it was open, and "Yes" moved all three. That matters if the name is a website's, as in the ticket, since those trips may have different sellers.
- **May a manager rate the lodge?** A guest who has been added by the desk, and is then invited as a colleague, keeps the trip. As a manager they gave expectations, marked their own arrival and sent a review, and it counted in the gaps. Elsewhere the app says "Managers don't rate their own lodge".
