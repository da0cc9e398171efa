# Notes

## Open questions
None.

## Rules that must always hold
Who may see and do what:
- A **circus teacher** keeps the tour and the pupils, sees every class, proposes pairings, and may take any class off the list. An **admin** is a circus teacher who also gives out roles. One server is for one circus.
- A **town teacher** sees the tour's towns and dates, and offers and changes their own classes. They see no other teacher's class, pairing, letters or meeting. One who can offer a meeting sees which times are taken during their stop, and nothing of whose they are or where.
- A town teacher sees a pupil only while that pupil is proposed for, or paired with, their own class. Even then it's only a nickname and an age.
- An email about a class goes only to its own teacher, or to someone who is a circus teacher when it's sent. None goes to a disabled account, and a waiting one that doesn't record whose class it's about is dropped.
- Nobody gets older news of a class after newer news of it, unless it was passed on.
- The contact whom a town teacher is shown at the circus is a circus teacher now, and isn't disabled.
- A visitor who hasn't signed in sees nothing.

Pairings:
- Nobody is a pen pal until both teachers have approved, and those are two different people.
- Only a class's own teacher can accept for it, the first time or again.
- A pairing is only suggested, proposed or first accepted while the pupil's age is in the class's range, and there's still time for a letter and a reply before the circus arrives. Accepting again needs only the age.
- A class never has more pen pals and proposals than it has places, and never has the same pupil twice.
- If any line of a pupil's envelope changes (the class's name, or the school's name or address), no letter is directed there until the circus teacher has approved again, or it's changed back.
- An acceptance is of one nickname and one town. If the pupil's nickname or the town of the class's stop changes at all, no letter is directed or recorded until the town teacher has accepted again, or it's changed back.
- Nothing stands in for an approval. If a saved pairing has no record of the class's name, the circus approves once more. If an accepted one has no record of the nickname and town, the town teacher accepts again.
- A class's stop is on the tour, a pairing's class and pupil are on their lists, and a letter's pairing is open.
- Either teacher can close a pairing. To start it again, both have to approve again. Until then it has a closure, which says which side closed it.
- A closing note is erased from the saved data within a day after its closure stops being listed, even if nobody signs in. That never happens while it's listed, and changes nothing else.

Letters:
- A letter is directed only to the stop where the circus will be when the mailing time has passed, or to the next stop after that.
- With 0 days to spare, every address and deadline is what it would be without that setting.
- Days to spare never take an address away: a letter that has one at 0 has one at any number.
- Asking for more days to spare never leaves a letter with fewer.
- A reply that's mailed on or before its deadline, to that day's address, reaches the pupil before the circus gets to the class's town.
- A letter is recorded by the side that sends it. Only the other side says that it has arrived, and nothing else about it ever changes. Only its sender can undo it, and not once it has arrived.
- A town teacher is given a stop's address only for a pairing that both teachers have approved.
- The circus is never in two towns at once, though it may leave one and reach the next on the same day.

Meetings:
- A meeting is booked only when the class's teacher and a different person at the circus have agreed on the same day, times and place. One offers, and the other confirms exactly what they were shown.
- Every booking is within its stop's dates, and at least 30 minutes from any other. An offer holds no time.
- A meeting lists no pupil whose pairing isn't agreed. It's for all those whose pairings are agreed now.
- A meeting is only offered or confirmed while the class has an agreed pairing, for today or later, within the stop's dates, and at least 30 minutes from any other class's booking. It's from 7:00 to 21:00 in the circus's time, and ends after it starts.
- A class has one open offer and one booking at most. A new offer from either side replaces the open one, and a booking stands until a newer offer is confirmed. Either side can drop the offer or cancel the booking.
- A booking or an offer is called off when the stop's new dates leave out its day, or when the class has no accepted pairing left, not even a lapsed one. Nothing of it stays saved.
- An email about a meeting gives the day and times, and never the place or a pupil.

## Other rules that a teacher would notice
- There's one mailing time for the whole tour, in calendar days. It starts at 4, and a class starts with 3 school days to reply. School days are Monday to Friday, outside the holidays.
- "Today" is the day in the circus's time zone, for everyone. That's UTC until the circus sets it.
- Anyone can join, and offer classes with no approval of their account. Only their email address is confirmed, so the circus teacher is shown that and the school's address, to check before she proposes a pupil.
- The deadlines plan for the pupil to write first, and the class to reply, and each is the last day that works. The pupil has to have the reply before the day that the circus arrives, so a class at the first stop can't be paired until an earlier stop takes mail. Winter quarters can be entered as a stop.
- A letter goes on to the next stop if it's due while the circus is on the road, on the day that it packs up, or at a stop that takes no mail. If neither stop can take it, the teacher is told which day to wait for.
- The circus sets the days to spare, from 0 to 7, and every teacher sees them with the tour. They start at 0, also for a tour that was saved before. A letter's are counted from the day that it's due to the day that the circus leaves its stop.
- A letter to the circus that would have too few days to spare is sent on to the next stop, if that takes mail and gives it more, even if they're still too few. It never skips a stop. The words under its envelope say if it was sent on, and warn how few it has if that's too few. The tour's mark, the deadlines, the suggestions and the warnings all go by that stop.
- Changing the days to spare undoes no pairing or meeting, and emails nobody. A letter that's already mailed keeps its stop, and isn't said to be in danger just for having too few. A proposal that isn't accepted yet follows the new deadline, so it can't be accepted while that has passed.
- If the whole visit is in the school's holidays, both teachers are warned, and the pairing is still allowed.
- Proposing a pupil is the circus teacher's approval.
- The circus may approve a changed envelope after the deadline, with the warning, even if the pairing is then agreed for the first time.
- Only pupils with no pen pal ahead are suggested. Every class gets a first one before any gets a second, and nearer deadlines go first. The circus teacher can propose any other pupil who fits.
- A pair that was closed isn't suggested again. Closures are listed for 30 days, even if the class or the pupil has been removed, and closing deletes the pairing's list of letters.
- While an approval or an acceptance has lapsed, both teachers see what it was of, beside what's there now, and the town teacher reads "you" for her own acceptance. The pairing keeps its place, its letters and its warnings, and the pupil isn't suggested elsewhere. Its letters are listed under the present names, and can still be ticked off.
- A pairing with no record of what was approved or accepted says that it needs confirming after an upgrade. Nobody is emailed to ask for that, but each confirmation is emailed to the other teacher, like any approval.
- Changing a stop's dates or mailing address, a holiday or an age doesn't undo an agreed pairing. Its deadlines follow the change, and both teachers are warned of a missed deadline, an age that no longer fits, or a letter that may miss the circus.
- A first letter that's due too late for the class to have its days to reply gets a warning too, until it's ticked off.
- Once both sides have written, the teachers read that only if each side has a letter that's in time, going by the tour as it is now. A letter is in time if it's ticked off, or if it's due before the day that the circus reaches the class's town. One to the circus that isn't ticked off must also be going to a stop that the circus reaches before that day, and not be marked "may miss the circus".
- Otherwise both are warned in that same place, until the circus arrives, and nobody is emailed. The warning says whose letter it is: that it's late if all of that side's are, and otherwise that it may miss the circus. For the class's, it adds the reply's deadline if that hasn't passed.
- Letters can go on after the visit, for as long as the tour has stops that take mail.
- Each side can mark one letter a day as mailed.
- Removing a pupil or a class closes its pairings. Disabling a town teacher removes their classes. A stop can't be removed while classes are offered there.
- A class can't move to another stop, or be offered in a town that the circus has reached. A teacher can have 20 classes, each with up to 30 places and 20 holidays.
- Pupils are 4 to 19, and no two share a nickname, even one that differs in its capitals or the width of its spaces. A stop lasts at most a year, and no two begin on the same day.
- The other teacher is emailed when a pairing is proposed, approved or closed, a line of the envelope changes, or the circus removes a class. Emails never name a pupil. The circus's emails about a pairing go to whoever proposed the pairing, or to every circus teacher if that person has been disabled or made a town teacher.
- Each person gets their emails about classes in the order of the steps. One that's passed on from a teacher who has left the circus counts from when it's passed on. One that's given up holds back no others, and one person's never hold back another's.
- The forms for a pupil and a stop say that a new nickname or town has to be accepted again, if any class has accepted the one that's there.
- When either of a stop's dates changes, each class there that has a pairing or a proposal gets one email, to its teacher, with the old dates and the new. None is sent if both the old and the new last day have passed. Any email about a meeting or a new town goes too.
- An edit to a pupil or a stop sends one email for each class whose acceptance it undoes, and none for one that had already lapsed. There's no daily limit on those edits.
- Edits to a class can undo the circus's approval five times a day, since each is emailed. A sixth is refused until the next day.
- The two teachers of a pairing see each other's names and email addresses.
- If a pairing's proposer leaves the circus, the approvals that they gave and the meetings that they offered still stand, and any circus teacher can act on it. The town teacher's contact becomes the circus teacher or admin with the oldest account.
- A meeting's times are whole minutes, and its place is up to 100 characters and isn't blank. One for today is allowed even if its time has gone by.
- A meeting on a weekend or in the class's holidays is allowed, and both sides' screens warn of it, also if the holiday is added later.
- A class's own teacher can make five offers a day for it, even if she has joined the circus. Refused ones don't count, and dropped ones do. The circus has no limit.
- While lapses leave a class with no agreed pairing, its booking is on hold and keeps its time. It can still be cancelled, and its offer dropped.
- The taken times that a teacher sees are from today on, and leave out that class's own booking. On a day that two stops share, they include the other town's.
- A booking or an offer stays on its pairings' screens after its day. An offer that waits for an answer is on the other side's first screen until its day has passed, with the reason if it can't be confirmed.
- The stop's form says which bookings its new dates would call off, including past ones. Its save is stopped once if the stop's bookings have changed since they were shown.
- The questions before ending a pairing, removing a pupil or a class, and disabling a teacher name each booking from today on that would be called off, by class, day and times. If the step would call off one that wasn't named, because it was made or moved meanwhile, it's refused until the teacher has looked again.
- An offer, a confirmation, a dropped offer and a cancellation each email the other side. A change that calls anything off sends one more for that class, about the booking and the offer together, leaving out any whose day has passed. The circus's go to every circus teacher but the class's own.
- The circus's schedule has the bookings from today on, including those on hold, in order of day and time. Below it are the classes with an agreed pen pal and no booking whose stop isn't over, soonest first.
