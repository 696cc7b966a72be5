# Notes

## Open questions
- **What should a guest with earlier trips get, on canceling at their trip's link?** The ticket "Five faults" says a form for a new trip, "as today", but such a guest used to get their latest earlier trip. We give them the form, since a link never shows another trip (rule 14).

## Rules that must always hold
A **guest** says what they expect of their own trip, and later what they found. A **manager** keeps the list of agents, marks guests as arrived, and reads the reviews and the gaps. An **admin** is a manager who also gives out roles. A visitor can only join or sign in. A **seller** is a listed agent, or direct bookings.

1. Nobody but me writes my expectations or my review.
2. Only a manager can mark me as arrived, and that's never undone.
3. Once I've arrived, my expectations never change.
4. From my arrival until I've sent my review, I can't see my expectations, even if I've become a manager. They never come back on screen.
5. Nobody else sees my expectations until I've sent my review. After that the managers can, and other guests never do.
6. I can only review a trip once I've arrived. I review it once, and nobody can change or remove that review.
7. Once I've arrived, my trip can't be removed, or moved to another agent. If I typed an agent who wasn't on the list, a manager may say which agent that is. Once my arrived trip counts for a seller, it counts for that seller for good.
8. A gap comes only from subjects that the same guest rated both times, on the same trip.
9. Nobody is blamed on a gap smaller than the bar, or on fewer than three people. The lodge is never blamed on one seller's guests alone.
10. Only managers see the gaps, a seller's page or sheet, or the list of guests, and only they change the list of agents.
11. A seller's sheet never gives me away: it has no name, note or arrival date, and no figure from fewer than three people. It names no other agent. That's of each sheet by itself, since an agent may have several.
12. Only a manager changes who sold someone else's trip.
13. Changing who sold a trip changes nothing else about it, and no other trip.
14. A link to one trip never shows or saves answers for another.

## Other rules
Trips
- Anyone can join as a guest, with a code that's mailed to them. A manager can't start a trip.
- A guest has at most one upcoming trip, and any number of earlier ones.
- A new arrival date can't be in the past, or beyond the third year after this one. When a guest is marked as arrived, that day becomes the trip's date.
- The lodge's days are in Amazon Time, UTC−4.
- A manager is asked to confirm an arrival, since it can't be undone.
- Each form needs at least one rating. Any subject may be skipped, and may have a note of up to 500 characters.
- Until arrival, the guest or a manager can remove a trip, which deletes its expectations.
- A review can be sent at any time after arrival. A guest who gave no expectations can send one, and it makes no gap.
- Whenever the form for expectations is opened or returned to, it's covered until the server has said that the guest hasn't arrived. So it is while the page is offline or can't reach the server, and after signing in again. What was typed is kept.
- Expectations can't be given offline, and a reload loses any that aren't saved.
- An arrival empties any open form for a next trip.
- A page that has shown that form says when unsaved text is lost, but doesn't quote it.
- Reviews carry the guest's name, and both forms say so. They show that name above the questions, even on a phone.
- A link to a trip that isn't this account's shows no form or answers, to a guest or a manager. It names who's signed in, and offers their own trips, or to sign in as someone else, which then opens that link. The words are the same whether the trip is another's, removed or unknown.
- A guest who cancels a trip at its link gets a form for a new trip, even if they have earlier ones.
- An unsent review waits on its own trip's form. At a link, unsent reviews aren't listed if any is another trip's.

Agents
- Agents don't sign in. They're names on a list that the managers keep.
- No two have the same name, ignoring case. One who's no longer offered can't be newly chosen by a guest, and stays in the reports.
- A typed name that's on the list, ignoring case, counts for that agent, even one who's no longer offered. It can only be assigned to them, and a refusal says whose it is.
- Renaming an agent assigns them every arrived or reviewed trip that has their old name typed. An upcoming one is left with a name that isn't listed.
- Guests who typed any other name are shown together, until a manager assigns that name to an agent. That can't be undone.
- Those guests, and any who gave no name, belong to no seller, but count in "everyone" and "everyone else".

Who sold a trip
- On the Guests screen, a manager can give an upcoming trip to direct bookings or to any listed agent, even one who's no longer offered. They can't type a name or leave it blank. It sends no mail.
- After arrival, a row only offers that for a typed name that counts for no listed agent, and only with agents to choose from (rule 7). Otherwise a manager could move a bad review after reading it.
- The dialog follows its trip's seller and arrival, whatever the table's search, sort or page.
- If the trip's seller is no longer the one that the manager began from, nothing is saved, and they're told. They can then save again. Other changes to the trip, or to an agent's name, don't stop them.
- "Add a guest" has the same choices, and starts at "Not known", which leaves it to the guest.
- The guest's form has the manager's choice filled in, and they can change it until they arrive. A form that was already open never puts the old seller back unasked.

Gaps
- A gap is the average of found minus expected, rounded to a tenth. It's judged as it's shown.
- Wherever guests are counted, a person counts once, though all their trips stay in the gap. One who came through two sellers counts for both, and for each one's "everyone else" by the other trip. Counts of reviews, and of the desk's rows, are of trips.
- The **bar** for n guests is 3 divided by the square root of n, rounded up to a tenth, and at least 0.5.
- Three or more guests are **clearly let down** if their gap is below zero by at least their bar. Two sets of three or more **clearly differ** if their gaps are apart by at least the smaller set's bar.
- It's "Too few reviews" with fewer than three guests.
- "Likely oversold" names every seller whose guests are clearly let down, and clearly worse off than everyone else together. The card gives what each one's guests expected, and what others did.
- If a named seller's guests expected at least 0.5 more than others, as shown, their sheet asks for a talk about how it's described. Otherwise the card and their page say to check what those guests were given, and the sheet says only that the lodge will look into that.
- It's "Work at the lodge" if everyone together is clearly let down, and so are the sellers' guests without the named sellers, and without any one seller. Those two tests are separate: a seller is left out with the named ones still in. That's held back if some seller's or typed name's guests are above −0.5, and clearly better off than everyone else. It can show beside "Likely oversold".
- It's "Lives up to it" if everyone together is above −0.5, and no seller's or typed name's guests are clearly let down.
- Otherwise it's "Mixed" if two sellers each have 20 guests or more, and else "Too early to say why".
- In the reports, a gap is red only when clearly let down. Any other at −0.5 or worse, among three guests or more, is amber and says "possibly chance". A subject's card lists its amber sellers as worth watching. One trip's side-by-side cards judge nobody, and show any shortfall in red.
- The gaps screen says how many of the period's reviews have a typed name to assign. That leaves out a typed name that already counts for a listed agent.
- Periods and months go by the day of arrival. The chart shows at most 12 months, and the spreadsheet covers all time.
- In the spreadsheet, a name or a note that would be read as a formula, a date or a number starts with an apostrophe.

A seller's page and sheet
- Every seller has both, even one who's no longer offered. They say so if the seller has no reviews in the period. Any other address isn't found.
- The page has the seller's figures for each subject beside everyone else's, however few guests they're from. One sentence says what they suggest, and how far short the guests must fall to count.
- The notes from that seller's reviewed trips follow, latest arrival first, 50 trips at a time.
- An agent may have any number of sheets, for any periods.
- The sheet prints on one A4 page, without menus. It has the seller's name, the period, the lodge's date today, a line explaining a gap, and the figures and sentences, worded for the agent.
- On the sheet, a side with fewer than three guests says "Too few reviews to show", with no figure or count. Its sentence doesn't give their bar, which would tell their number.

Mail
- A manager can remind a guest who has yet to answer, once a day at each stage. A guest who hasn't chosen a password gets a new invitation instead.
- A reminder that's waiting to be sent is dropped if the guest answers, cancels, arrives or is disabled meanwhile, or if a newer one replaces it.
- Removing a trip doesn't end its guest's invitation, even one that's still waiting to be sent.
- Withdrawing an invitation removes that guest's upcoming trip. It's refused once they've arrived.
