# Pen Pals Down the Road

Pairs a traveling circus's pupils with school classes in the towns ahead, while there's still time for a letter and a reply before they meet. The circus teacher enters the tour and her pupils, town teachers offer their classes, and the app suggests pairings. Once both teachers approve, it addresses each day's envelope to the right stop, and keeps track of what's in the mail. The two teachers then book the day that they meet, and the circus has a schedule. SPEC.md is the brief, and NOTES.md has the rules.

    ADMIN_EMAIL=you@example.com ADMIN_PASSWORD=a-long-password stet run --watch

Open http://127.0.0.1:8081 and sign in with those, as the circus teacher. Anyone else who joins is a town teacher, and `stet run` prints the emails that it would send them. It needs Node 22.15 or later. Under your account, People lets an admin add more circus teachers and admins. Admins can demote or disable each other.

## What's proved
`stet prove` shows these for every input, and for every change that the server can make. A pairing is *agreed* while both teachers' approvals stand, and a letter is *due* once the days in the mail have passed.

Where a letter goes:
- A letter to the circus is addressed to the stop where the circus is on the day that it's due, or to the very next one. It's never addressed to a stop that the circus has left, or whose address is blank, and it only has no address if neither stop takes mail. Which of the two it goes to with 0 days to spare is only tested.
- Days to spare never take an address away, and asking for more never leaves a letter with fewer. They only send a letter on from a stop where it has too few to one where it has more, and if it's left with too few, the other stop takes no mail or gives it no more. The teacher is told when it's sent on, and how few days it has if that's too few.
- Saving the days to spare undoes no pairing or meeting, and changes no mailed letter.
- A letter is recorded by the side that sends it, with the stop for the day that it's marked as mailed, and only while the pairing is agreed. Only the other side ticks it off, and nothing else about it changes. Only its sender undoes it, and not once it has arrived, though closing the pairing removes all its letters.

Deadlines:
- The deadlines leave the full days in the mail each way, and all of the class's school days to reply, outside its holidays.
- A reply that's mailed on or before its deadline, to that day's address, reaches the pupil before the circus arrives, if the post is on time. There's an address on the deadline itself, though it may have too few days to spare.
- A pairing is only proposed or first accepted if the pupil's age fits, and the first letter's deadline hasn't passed. Accepting again needs only the age, and approving a changed envelope needs neither.
- A class is only suggested if it has a place left and time to write, and only with pupils of its ages whom it doesn't have yet.

Pairings:
- Only a class's own teacher can accept for it, and only the pupil's nickname and the stop's town as they are then. Only a circus teacher who isn't that person can approve for the circus.
- A pairing has envelopes exactly when the circus has approved every line of the one to the school, and the town teacher has accepted the present nickname and town. The one to the circus has that nickname. Otherwise the pairing shows an approval as missing, also when an earlier release didn't record it.
- A class never has more pairings than places.
- Only the class's teacher or the circus changes or closes a pairing. It always names who proposed it. Closing it leaves a closure that says which side did so, until it's proposed again.
- A closure is listed for at most 30 days, and isn't edited in that time. After that, the job that erases notes empties its note, and changes nothing else.
- Only the circus changes its pupils and its tour. Only a class's teacher changes it, and never to another stop, though the circus may remove it.
- No class is left without its stop, no pairing without its class or pupil, and no letter without its pairing.

Meetings:
- A meeting is only booked from the open offer, with the same day, times and place, by the side that didn't make it. One side is the class's teacher, and the other is someone else who is at the circus at the time. Only those sides drop an offer or cancel a booking.
- A meeting is only offered or booked while the class has an agreed pairing, for today or later, and at least 30 minutes from any other class's booking.
- Every booking and offer stays within its stop's dates, and its class has a pairing that its teacher has accepted, even if she has to accept it again. When new dates or a closed pairing call meetings off, they remove only those that would break this rule.
- A meeting lists just the pupils whose pairings are agreed now.

Who sees what:
- A town teacher who looks up the tour, classes, pairings, contacts, closures, meetings or the bookings that a removal would call off learns nothing from the list of pupils about one who isn't proposed to them or paired with them, even by a count or a refusal. A closing note or a meeting's place is shown as it was typed, so it can still name a child.
- A town teacher is only shown their own classes, pairings and meetings, apart from the times that are taken. The tour shows them no addresses or bookings.
- A town teacher is only given a contact at the circus for their own pairing, and it's someone who is a circus teacher or admin now, and isn't disabled.
- An email about a class never goes to a disabled account. It goes only to someone who is at the circus as it's sent, or to the person whom it records as the class's teacher. That it records the right person is only tested.

Where the proofs stop:
- They stop at the server's reply, so nothing about the page is proved. They take Stet's word for the store, and for who is signed in and with what role, and they're about the data that this release saves.
- They mostly rule out wrong answers, so they'd also pass a server that refused every change, found no deadlines, sent no email or left things off its lists.
- They take today's date and the saved holidays as given. Working out the first and saving the second are only tested.
- Also only tested: that a class or a pairing is shown with its own deadlines, the stop that the tour marks, the day that a teacher is told to wait for, which contact is given, that changing the days to spare emails nobody, and that notes are erased on time.

## What's only checked or tested
- Checked at every change: each stop ends by the day that the next begins, from which it's proved that no two overlap. Only the circus sets someone else's name. A meeting is from 7:00 to 21:00, ends after it starts, and has a place.
- Checked when a new release starts: the rows that it finds are within their places, point at nothing that's gone, and have meetings that fit their stops and each other, as above.
- Compared with slow, plain models: the deadlines are the latest that would work, with 0 days to spare and with more, the suggestions place as many pupils as any arrangement could, every proposal, approval, closure, letter and step of a meeting that's allowed is accepted, each such step or calling off sends one email to the other side, a class is emailed exactly when an edit undoes its acceptance, until the class has written, both teachers are warned exactly when no reply can come in time, and once both sides have, they're warned exactly when one has no letter in time. Those last two models have 0 days to spare.
- Tested: the warnings that follow from days to spare, and that a mailed letter gets none for having too few.
- Tested: which classes are told that the visit has moved, and of which dates.
- Tested: that each email is sent, to which of the circus's teachers, that it names no pupil or meeting place, that edits to a class ask for approval at most five times a day, and that its teacher makes at most five offers a day.
- Tested: that each person's emails come in order, whatever the relay does and across a crash or an upgrade, that one person's hold back nobody else's, and when one is given up.
- Tested: which times are shown as taken, the warning that there's no school, which bookings the stop's form names, that the question before a removal names exactly the bookings that it calls off, and that a place has left the rows and the files once its meeting is called off.
- Tested: that a note has left the rows and the files a day after its listing ends, in four time zones and across a crash, and an upgrade from data that four earlier releases wrote.
- Tested: that a teacher only approves or confirms what they were shown, and that no two nicknames read alike but for their capitals and spacing. The proofs take whatever was saved as approved.
- Tested: that no route, including those that write, gives a town teacher a hint of an unproposed pupil's nickname or age, an address before they've agreed, or another teacher's class, pairing, meeting or email address, beyond the times that are taken. These tests can't try every argument, and print the routes that they skimp on.
- Tested: which day it is in the circus's time zone, which of the fitting pairs are suggested, roles and signing in, races, crashes and stale screens.
- Tested: the page's lists, dates and drawing, and which meetings the first screen and the schedule list, in what order.

`stet test --thorough --scripts` runs them all.

## Finding your way
- src/route.stet, src/timing.stet and src/matching.stet work out stops, deadlines and suggestions, from plain values.
- src/meetings.stet offers and books meetings, src/calling_off.stet says which a removal would undo and removes those that a change has, and src/schedule.stet lists them.
- src/notices.stet words the emails about classes, and src/outbox.stet sends them in order.
- src/state.stet has the saved data and its rules, and src/access.stet says who may see what. src/valid.stet and src/privacy.stet are only for proofs. Most other files in src/ export what one screen calls.
- site/src/ is the page. It uses Stet's look, data table, dialogs, toasts, combobox, avatars and icons. We left out its tabs, since each list is short enough to show whole. The timeline is drawn by hand, since Stet has no part for charts.

## When the mail relay is down
Emails about classes wait, also across a restart, and each person's are sent in order, for up to eight people at a time. **One that the relay still won't take three days after its step is given up, and is never sent.** So is one that the relay refuses for good. Each of those is logged as an error, and the person's later emails still go.

## Erased notes
A closure is listed for 30 days after the day of closing. Within an hour after that, a running server erases its note, and within a day the note has left the files in DATA. A server that was stopped catches up once it starts. The note may still linger:
- in backups, for as long as you keep them, including any that a deploy makes by itself;
- in DATA/state.before.*, if you've ever forced an earlier release to start, until you delete those files;
- in disk blocks that the files no longer use, so encrypt the disk;
- in the browser of a teacher who typed it and never sent it, and in any copy that a teacher made.

## Upgrading
Emails that an earlier release left waiting are put in order as this one starts. The release before refuses data that has a waiting email, so back up first. A tab that was left open needs a reload before it can remove anything that takes a booking with it.

If the circus has set days to spare, a letter may now be sent on to a short stop, and a class at such a stop may have earlier deadlines. Nobody is emailed about that.

A tour that was saved before that setting has 0 days to spare, so its addresses and deadlines stay as they were. Once the circus has saved some, the release before refuses the data, so back up first. A Tour tab that was left open needs a reload before it can save the name and times.

Adding meetings changes no saved pairing. The release before them refuses data that has a meeting, so back up first.

The releases before that one didn't record all that was approved, and nothing stands in for that. So after an upgrade from one, **every accepted pairing's letters stop until it's confirmed.** Each says so on its screen, but nobody is emailed, so tell the teachers yourself.
- The town teacher accepts each of their accepted pairings once more. That needs the age to fit, but not the deadline.
- The circus teacher approves once more each pairing that the first release saved without the class's name. She should read that name first, since it goes on the envelope.
- An email that the first release left waiting is dropped. Notes are erased from closures that are no longer listed. All other saved data is kept.

## Putting it online
For a hosting service, run `stet release --verify --target x86_64-linux-gnu` and then `stet deploy docker`, which adds a Dockerfile and out/backup. Ship everything in out/, and give it these settings. `stet doc DEPLOY BACKUPS` has the rest.
- HOST=0.0.0.0 serves other machines, and PORT is 8080 by default. HOSTS lists the names that people call it by, separated by commas, such as penpals.example.com or a router's nas.lan or nas.fritz.box. The server refuses any other, apart from an address or a local name such as localhost.
- STET_BEHIND_PROXY=https says that a proxy in front of it handles TLS. With no proxy, as on a local network, set it to `none`. Passwords and cookies then travel unencrypted.
- DATA is the folder that it saves in, which has to be on a disk that lasts. After the first start, set DATA_THERE=1, so that it won't start empty if that disk is missing. Back it up with `out/backup --from FOLDER --to NEW_FOLDER`, and never with cp. Do that before each upgrade too, since an earlier release may not start on a later one's data.
- ADMIN_EMAIL and ADMIN_PASSWORD add an admin, who is the first circus teacher. Use an address that's yours, since its mail can reset the password. If no admin can sign in, a new address adds another.
- SMTP is the mail relay's HOST:PORT, and SMTP_LOGIN is user:password@HOST if it needs a login. MAIL_FROM is the sender's address, and SITE_URL is where a mail's links lead.
