# Notes

## Open questions
- **Can an arrival be undone?** The brief doesn't say. It can't, since that would show a guest their expectations before their review. The manager is asked to confirm instead.
- **May the manager read expectations before the review?** The brief doesn't say. They may not, so that nobody at the lodge can play to a guest's answers, or remind the guest of them.
- **How much is a disappointment, and how many guests does it take?** We chose an average gap of −0.5 or worse, on a scale of 1 to 5, among at least three reviews.
- **Should one or two guests be able to hold a verdict back?** They can't, since it takes three to count. So with two agents' guests at −0.7 and two others at +3, it says "Work at the lodge" beside an overall +0.3. And "Only guests of X are let down" can stand while everyone else together is at −1.0, if that's mostly due to two guests. The alternative is "Mixed" whenever the totals disagree.
- **May typed names help to blame the lodge before they're assigned?** They may. So if an agent's guests are let down, and three more of them misspelled the name, it says "Work at the lodge" until a manager assigns that spelling. The alternative is to wait until every name is assigned.
- **Should a guest be able to give expectations offline?** They can't, and a reload loses what they haven't saved, since anything that's kept on the device could be seen after arrival. The alternative is a weaker seal.
- **Should removing a trip end its guest's invitation?** It doesn't, even if the mail is still waiting to be sent, so a mistyped address can still claim that account. "Withdraw invitation", under People, ends both.
- **Do agents sign in?** No. They're names on a list that the managers keep.
- **Where is the lodge?** We took its days to be in Amazon Time, UTC−4 (share/lodge_time.stet).

## Rules that must always hold
A **guest** says what they expect of their own trip, and later what they found. A **manager** keeps the list of agents, marks guests as arrived, and reads the reviews and the gaps. An **admin** is a manager who also gives out roles. A visitor can only join or sign in.

1. Nobody but me writes my expectations or my review.
2. Only a manager can mark me as arrived, and that's never undone.
3. Once I've arrived, my expectations never change.
4. From my arrival until I've sent my review, I can't see my expectations, even if I've become a manager.
5. Nobody else sees my expectations until I've sent my review. After that the managers can, and other guests never do.
6. I can only review a trip once I've arrived. I review it once, and nobody can change or remove that review.
7. Once I've arrived, my trip can't be removed, or moved to another agent. If I typed an agent who wasn't on the list, a manager may say which agent that is.
8. A gap comes only from subjects that the same guest rated both times, on the same trip.
9. The lodge isn't blamed for a subject that pleases some agent's guests, and an agent isn't blamed for one that disappoints another agent's guests too. It takes three reviews for an agent's guests to count either way.
10. Only managers see the gaps or the list of guests, and only they change the list of agents.

## Other rules
Trips
- Anyone can join as a guest, with a code that's mailed to them. A manager can't start a trip.
- A guest has at most one upcoming trip, and any number of earlier ones. Each trip counts separately in the gaps.
- A new arrival date can't be in the past, or beyond the third year after this one. When a guest is marked as arrived, that day becomes the trip's date.
- Each form needs at least one rating. Any subject may be skipped, and may have a note of up to 500 characters.
- Until arrival, the guest or a manager can remove a trip, which deletes its expectations.
- A review can be sent at any time after arrival. A guest who gave no expectations can send one, and it makes no gap.
- Whenever the form for expectations is opened or returned to, it's covered until the server has said that the guest hasn't arrived. So it is while the page is offline or can't reach the server. What was typed is kept.
- An arrival empties any open form for a next trip.
- A page that has shown that form says when unsaved text is lost, but doesn't quote it.
- Reviews carry the guest's name, and both forms say so.

Agents
- No two have the same name, ignoring case. One who's no longer offered can't be newly chosen, and stays in the reports.
- Direct bookings are judged as if they were one more agent.
- A typed name that's on the list, ignoring case, counts for that agent, even one who's no longer offered. Until a manager assigns it, renaming the agent undoes that.
- Guests who typed any other name are shown together, until a manager assigns that name to an agent. That can't be undone.

Gaps
- A gap is the average of found minus expected, rounded to a tenth. It's judged as it's shown.
- Each agent with three or more reviews of a subject is a group. All other guests make one more group, if there are three of them.
- It's "Work at the lodge" if there are two or more groups, and all are let down.
- It's "Likely oversold" if there are two or more groups, just one agent's is let down, and their gap is at least 0.5 worse than everyone else's together.
- Three reviews under one typed name can only hold a verdict back. It's "Mixed" instead if those guests aren't let down and the lodge would be blamed, or if they are and another agent or nobody would be.
- It's "Too few reviews" if there's no group, and "Lives up to it" if no group is let down, and nor is everyone together.
- Other disappointments are "Mixed", or "Too early to say why" if there's too little to compare.
- Periods and months go by the day of arrival. The chart shows at most 12 months, and the spreadsheet covers all time.
- In the spreadsheet, a name or a note that would be read as a formula, a date or a number starts with an apostrophe.

Mail
- A manager can remind a guest who has yet to answer, once a day at each stage. A guest who hasn't chosen a password gets a new invitation instead.
- A reminder that's waiting to be sent is dropped if the guest answers, cancels, arrives or is disabled meanwhile, or if a newer one replaces it.
- Withdrawing an invitation removes that guest's upcoming trip. It's refused once they've arrived.
