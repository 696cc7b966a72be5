# Reviews

## 2027-01-09, at 03dc959

Tried on the built server: a stranger and a visitor on managers' calls and on someone else's trip, a repeat, three callers starting one trip, a kill and restart, odd names, notes, dates and paging, formulas in the spreadsheet, and up to 28,000 reviews. Tried on the page: a guest's open form against the desk's change (lost reply, hidden tab, Back, reload), dialogs whose row changes, a session that ends, and printing a sheet with notices showing. Three bugs turned up. None gives a wrong gap or loses a saved answer.

### Bugs

**1. Signing in again shows sealed expectations.**
- Input: Ann has her saved expectations open, in a tab that stays in view. Her session ends, as when she changes her password on another device, and "Sign in again" takes the form's place. A manager marks her as arrived. A minute and a half later, she signs in there.
- Right: she never sees them. That's SPEC.md and rule 4, and NOTES.md says that a form which is returned to stays covered until the server has said that she hasn't arrived.
- Seen: her ratings and notes come back uncovered, under "You can change them until you arrive", until the server's next reply. In Chromium that was 0.6 s with 600 ms of latency, and 2 s with 2 s. In a scene, use `tab.set_network(:lost_request(1000), only: "/_calls/trips/")` before "Sign in", and they show for about 3 s. They also showed 10 minutes after the arrival, but not 30 minutes after it.

**2. "Add a guest" drops the name that's typed, if that address was invited before.**
- Input: a manager adds "Bo Silva" with ann@example.com by mistake, and removes the trip. The invitation is never opened. They then add "Ann Costa" with ann@example.com. Correcting a misspelled name that way does the same.
- Right: the row says Ann Costa, or else the manager is told that the name wasn't used. The form requires a name, nobody has taken up the account, and reviews are meant to carry their guest's name.
- Seen: "The guest is added", and the row says Bo Silva. Ann accepts, and her account and her review in the spreadsheet are Bo Silva's. No screen can rename her after that.

**3. "Change who sold it" can name the wrong seller, and refuse every save.**
- Input: Hal's trip is Otter's. A manager searches the Guests screen for "otter", and opens the dialog on his row. Another manager gives the trip to Heron. The first chooses direct bookings and saves, is told that it has changed, and saves again.
- Right: the dialog says Heron Travel, and the second save works, as it does with no search. NOTES.md says "They can then save again."
- Seen: it still says "It now says Otter Tours", and each save is refused with "Someone else has changed who sold this trip", until it's closed. The same happens with no search, if 26 guests are sorted by "Sold by" and the change moves the row to page 2.

### For the owner to decide
- **Should a reviewed trip be able to leave its agent?** A review typed as "otter tours" counts for Otter. The desk refuses to move it, but the Agents screen gave it to Heron. And renaming "Tapir Trips" to "Tapir Trips Ltd" took a typed review off Tapir's page, with no warning. Guests of an agent who's no longer offered have to type the name, so this can be most of that agent's new reviews.
- **Should the desk be able to correct a seller after arrival?** It's refused, so a wrong agent that's noticed when the guest is at the desk keeps the blame for good. This and the last are the open questions in NOTES.md.
- **Should a choice be saved if the guest arrives while the dialog is open?** For an unlisted name it is, and can't be undone, though the dialog still says that the guest "can change this until they arrive".
- **May one sheet show what each guest said?** Three guests who all expected 5 and found 1 appear as 5.0, 1.0 and 3 guests, so an agent who knows who they are has their ratings. Rule 11's tests are met, but it promises that a sheet "never gives me away".
- **Should a guest's first form survive being added by the desk?** If a manager adds them while they're filling it in, all their unsaved ratings and notes go. They're told, but can't get them back.
- **Should an agent be able to look like another seller?** "Direct bookings" is accepted as an agent's name. So is a second "Otter Tours" that has two spaces, a no-break space or an invisible character, which would split that agent's guests.
- **Is the reports' memory limit high enough?** With every note 500 letters long, a subject's page is refused at 20,000 reviews if a fifth of the letters have accents, and at 28,000 if none do. The other reports and the spreadsheet still worked. A real lodge is far from that.
