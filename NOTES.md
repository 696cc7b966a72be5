# Notes

## Open questions
- **Can an arrival be undone?** The brief doesn't say. It can't, since that would show a guest their expectations before their review. The manager is asked to confirm instead.
- **May the manager read expectations before the review?** The brief doesn't say. They may not, so that nobody at the lodge can play to a guest's answers, or remind the guest of them.
- **How much is a disappointment, and how many guests does it take?** We chose an average gap of −0.5 or worse, on a scale of 1 to 5, among at least three reviews.
- **Do agents sign in?** No. They're names on a list that the managers keep.

## Rules that must always hold
A **guest** says what they expect of their own trip, and later what they found. A **manager** keeps the list of agents, marks guests as arrived, and reads the reviews and the gaps. An **admin** is a manager who also gives out roles. A visitor can only join or sign in.

1. Nobody but me writes my expectations or my review.
2. Only a manager can mark me as arrived, and that's never undone.
3. Once I've arrived, my expectations never change.
4. From my arrival until I've sent my review, I can't see my expectations, even if I've become a manager.
5. Nobody else sees my expectations until I've sent my review. After that the managers can, and other guests never do.
6. I can only review a trip once I've arrived. I review it once, and nobody can change or remove that review.
7. Once I've arrived, my trip can't be removed, or moved to another agent. If I typed an agent who wasn't on the list, a manager may say which agent that is.
8. A gap comes only from subjects that the same guest rated both times, on the same trip.
9. The lodge isn't blamed for a subject that pleases some agent's guests, and an agent isn't blamed for one that disappoints other agents' guests too.
10. Only managers see the gaps or the list of guests, and only they change the list of agents.
