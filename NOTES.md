# Notes

## Open questions
None.

## Rules that must always hold
Who may see and do what:
- A **circus teacher** keeps the tour and the pupils, sees every class, proposes pairings, and may take any class off the list. An **admin** is a circus teacher who also gives out roles.
- A **town teacher** sees the tour's towns and dates, and offers and changes their own classes. They see no other teacher's class, pairing, letters or meeting. One who can offer a meeting sees which times are taken during their stop, and nothing of whose they are or where.
- A town teacher sees a pupil only while that pupil is proposed for, or paired with, their own class. Even then it's only a nickname and an age.
- A town teacher is given a stop's address only for a pairing that both teachers have approved.
- The contact whom a town teacher is shown at the circus is a circus teacher now, and isn't disabled.
- A visitor who hasn't signed in sees nothing.

Pairings:
- Nobody is a pen pal until both teachers have approved, and those are two different people. Only a class's own teacher can accept for it, the first time or again.
- A pairing is only suggested, proposed or first accepted while the pupil's age is in the class's range, and there's still time for a letter and a reply before the circus arrives. Accepting again needs only the age.
- The circus's approval is of one envelope: the class's name, and the school's name and address. The town teacher's acceptance is of one nickname and one town. Either **lapses** while any of that is different, or if an earlier release didn't record it. No letter is then directed or recorded until that side approves again, or it's changed back.
- A class never has more pen pals and proposals than it has places, and never has the same pupil twice.
- A class's stop is on the tour, a pairing's class and pupil are on their lists, and a letter's pairing is open.
- Either teacher can close a pairing. To start it again, both have to approve again. Until then it has a closure, which says which side closed it.
- A closing note is erased from the saved data within a day after its closure stops being listed, even if nobody signs in. That never happens while it's listed, and changes nothing else.

Letters:
- A letter is directed only to the stop where the circus will be when the mailing time has passed, or to the next stop after that.
- Days to spare never take an address away, and asking for more never leaves a letter with fewer.
- A reply that's mailed on or before its deadline, to that day's address, reaches the pupil before the circus gets to the class's town.
- A letter is recorded by the side that sends it. Only the other side says that it has arrived, and nothing else about it ever changes. Only its sender can undo it, and not once it has arrived.
- The circus is never in two towns at once, though it may leave one and reach the next on the same day.

Meetings:
- A meeting is booked only when the class's teacher and a different person at the circus have agreed on the same day, times and place. One offers, and the other confirms exactly what they were shown.
- Every booking is within its stop's dates, and at least 30 minutes from any other class's. A meeting is only offered or confirmed if it would be too, for today or later, and while the class has an agreed pairing. An offer holds no time. A meeting is from 7:00 to 21:00 in the circus's time, and ends after it starts.
- A meeting is for all the pupils whose pairings are agreed now, and lists no others.
- A class has one open offer and one booking at most. A new offer from either side replaces the open one, and a booking stands until a newer offer is confirmed. Either side can drop the offer or cancel the booking.
- A booking or an offer is **called off** when the stop's new dates leave out its day, or when the class has no accepted pairing left, not even a lapsed one. Nothing of it stays saved.

Emails about a class:
- One goes only to the class's own teacher, or to someone who is a circus teacher when it's sent. None goes to a disabled account, and a waiting one that doesn't record whose class it's about is dropped.
- None names a pupil. One about a meeting gives the day and times, and never the place.
- Each person gets theirs in the order of the steps, and one that's passed on from a teacher who has left the circus counts from when it's passed on. One that's given up holds back no others, and one person's never hold back another's.

## Other rules that a teacher would notice
The tour and the post:
- "Today" is the day in the circus's time zone, for everyone. That's UTC until the circus sets it.
- A stop lasts at most a year, and no two begin on the same day. A stop can't be removed while classes are offered there.
- There's one mailing time for the whole tour, in calendar days. It starts at 4, and a class starts with 3 school days to reply. School days are Monday to Friday, outside the holidays.
- A letter goes on to the next stop if it's due while the circus is on the road, on the day that it packs up, or at a stop that takes no mail. If neither stop can take it, the teacher is told which day to wait for.
- The circus sets from 0 to 7 days to spare, which start at 0, and every teacher sees them with the tour. A letter's are counted from the day that it's due to the day that the circus leaves its stop. The tour's mark, the deadlines, the suggestions and the warnings all go by the stop that they give.
- A proposal follows the deadline as it is now, so more days to spare can stop it being accepted.

Pupils and classes:
- Pupils are 4 to 19, and no two share a nickname, even one that differs in its capitals or the width of its spaces.
- A class can't move to another stop, or be offered in a town that the circus has reached. A teacher can have 20 classes, each with up to 30 places and 20 holidays.
- Removing a pupil or a class closes its pairings. Disabling a town teacher removes their classes.

Pairings:
- The deadlines plan for the pupil to write first, and the class to reply, and each is the last day that works. The pupil has to have the reply before the day that the circus arrives, so a class at the first stop can't be paired until an earlier stop takes mail. Winter quarters can be entered as a stop.
- Only pupils with no pen pal ahead are suggested. Every class gets a first one before any gets a second, and nearer deadlines go first. The circus teacher can propose any other pupil who fits.
- If the whole visit is in the school's holidays, both teachers are warned, and the pairing is still allowed.
- A new holiday or age, or a stop's new dates or mailing address, doesn't undo an agreed pairing. Its deadlines follow the change, and both teachers are warned of a missed deadline, an age that no longer fits, or a letter that may miss the circus.
- A pairing that has lapsed keeps its place, its warnings and its letters, which are listed under the present names and can still be ticked off. The pupil isn't suggested elsewhere. Both teachers see what was approved beside what's there now, and the town teacher reads "you" for her own acceptance. The circus may approve again after the deadline, with the warning, even if the pairing is then agreed for the first time.
- An edit that makes an approval lapse emails the side that gave it, once for each class, and not if it had already lapsed. The forms for a pupil and a stop warn first, if any class has accepted the nickname or the town that's there. A class's edits can undo the circus's approval five times a day, and a sixth is refused until the next. Edits to a pupil or a stop have no such limit.
- The two teachers of a pairing see each other's names and email addresses.
- If a pairing's proposer leaves the circus, the approvals that they gave and the meetings that they offered still stand, and any circus teacher can act on it. The town teacher's contact becomes the circus teacher or admin with the oldest account.
- A pair that was closed isn't suggested again. Its closure is still listed if the class or the pupil is removed.

Letters:
- Each side can mark one letter a day as mailed.
- A first letter that's due too late for the class to have its days to reply gets a warning, until it's ticked off.
- A letter is **in time** if it's ticked off, or if it's due before the day that the circus reaches the class's town, going by the tour as it is now. One to the circus that isn't ticked off must also be going to a stop that the circus reaches before that day, and not be marked "may miss the circus". Having too few days to spare doesn't get it that mark.
- Once both sides have written, the teachers read that only if each side has a letter in time. Otherwise both are warned in that same place, until the circus arrives, and nobody is emailed. The warning says whose letter it is: that it's late if all of that side's are, and otherwise that it may miss the circus. For the class's, it adds the reply's deadline if that hasn't passed.
- Letters can go on after the visit, for as long as the tour has stops that take mail.

Meetings:
- A meeting's times are whole minutes, and its place is up to 100 characters and isn't blank. One for today is allowed even if its time has gone by.
- A meeting on a weekend or in the class's holidays is allowed, and both sides' screens warn of it, also if the holiday is added later.
- A class's own teacher can make five offers a day for it, even if she has joined the circus. Refused ones don't count, and dropped ones do. The circus has no limit.
- While lapses leave a class with no agreed pairing, its booking is on hold and keeps its time. It can still be cancelled, and its offer dropped.
- The taken times that a teacher sees are from today on, and leave out that class's own booking. On a day that two stops share, they include the other town's.
- A booking or an offer stays on its pairings' screens after its day. An offer that waits for an answer is on the other side's first screen until its day has passed, with the reason if it can't be confirmed.
- Before a change calls off bookings, the teacher is shown each by its class, day and times. The stop's form names past ones too, and its save is stopped once if the stop's bookings have changed since they were shown. The questions before ending a pairing, removing a pupil or a class, and disabling a teacher name those from today on, and the step is refused if it would call off one that wasn't named, until the teacher has looked again. The other side then gets one email for each class, about its booking and its offer together, which leaves out any whose day has passed.
- The circus's schedule has the bookings from today on, including those on hold, in order of day and time. Below it are the classes with an agreed pen pal and no booking whose stop isn't over, soonest first.

Other emails:
- The other side is emailed when a pairing is proposed, approved or closed, when the circus removes a class, and when a meeting is offered, confirmed, dropped or cancelled.
- When either of a stop's dates changes, the teacher of each class there that has a pairing or a proposal gets one email with the old dates and the new, as well as any about a new town or a meeting. It isn't sent if both the old and the new last day have passed.
- The circus's emails about a pairing go to whoever proposed it, or to every circus teacher if that person has been disabled or made a town teacher. Those about a meeting go to every circus teacher but the class's own.
