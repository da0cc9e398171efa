# Pen Pals Down the Road

This web app pairs a traveling circus's pupils with school classes in the towns ahead, while there's still time for a letter and a reply before they meet. One server is for one circus.

The circus teacher enters the tour and her pupils, and teachers in those towns offer their classes. The app suggests pairings. The circus teacher approves one by proposing it, and the town teacher by accepting it. From then on the app addresses each day's envelope to the stop where the circus will collect it, and keeps track of what's in the mail. The two teachers also book the day that they meet, and each is emailed when the other acts.

Anyone can join as a town teacher, and only their email address is confirmed. So the circus teacher is shown that address and the school's, to check before she proposes a pupil.

SPEC.md is the brief, NOTES.md has the rules, and AGENTS.md shows a programmer around the code.

## From an empty server to the first envelope
You need Stet, and Node 22.15 or later. Start the server from this folder:

    ADMIN_EMAIL=you@example.com ADMIN_PASSWORD=a-long-password stet run --watch

It saves its data in data/, and prints each email in the terminal in place of sending it. You'll play both teachers. The tour is in 2099, so that these steps work whatever today's date is.

1. Open http://127.0.0.1:8081, and sign in as `you@example.com` with `a-long-password`. You're the circus teacher.
2. Under **Tour**, press **Add a stop** and save each of these.

   | Town | Arrives | Leaves | Address for mail |
   |-|-|-|-|
   | Ashby | March 1, 2099 | March 31, 2099 | Ashby Post Office |
   | Dunmore | April 12, 2099 | April 17, 2099 | Dunmore Post Office |

3. Under **Pupils**, enter the nickname `Pip` and the age `9`, and press **Add pupil**.
4. Open the same address in a private window, where you'll be the town teacher. Press **Create an account**, enter `ann@example.com`, `Ann` and `a-long-password`, and press **Join**. Enter the code that the terminal prints, and press **Join** again.
5. As Ann, go to **Classes** and press **Offer a class**. Choose Dunmore, and enter the class `Owls`, the school `Hill School`, the address `1 Hill Road` and the ages `8` and `10`. Press **Offer this class**.
6. As the circus teacher, go to **Matches**, where Pip is suggested for the Owls, and press **Propose**.
7. As Ann, go to **Pen pals**, and press **Accept** and then **Address a letter**.

Ann's envelope is for Ashby, since that's the next place where the circus can collect a letter:

    Pip
    c/o The Circus
    Ashby Post Office

The circus teacher's **Address a letter** shows Pip's envelope, to the Owls, c/o Hill School, 1 Hill Road.

With a real tour, press **Change name and times** under **Tour** to set the circus's name, its time zone and the days that a letter takes. You can also ask for *days to spare*, in case the post is late. Under your account, **People** lets an admin add more circus teachers and admins, and admins can demote or disable each other.

## What's proved
`stet prove` shows the following for every input, and for every change that the server can make. A pairing is *agreed* while both teachers' approvals stand, and a letter is *due* once its days in the mail have passed.

**Where a letter goes.** A letter to the circus is addressed to the stop where the circus is on the day that it's due, or to the very next one. It's never addressed to a stop that the circus has left or whose address is blank, and it only has no address if neither stop takes mail. A letter is recorded by the side that sends it, with that day's stop, and only while the pairing is agreed. Only the other side ticks it off, and nothing else about it changes. Only its sender undoes it, and not once it has arrived, though closing the pairing removes all its letters.

**Days to spare.** They never take an address away, and asking for more never leaves a letter with fewer. A letter with too few is sent on to the next stop exactly when that takes mail and gives it more, even if they're still too few. The teacher is told when it's sent on, and how few days it has if that's too few. Saving the number undoes no pairing or meeting, and changes no mailed letter.

**Deadlines.** They leave the full days in the mail each way, and all of the class's school days to reply, outside its holidays. A reply that's mailed by its deadline, to that day's address, reaches the pupil before the circus arrives if the post is on time. There's an address on the deadline itself, though it may have too few days to spare. A pairing is only proposed or first accepted if the pupil's age fits and the first letter's deadline hasn't passed, and it's only accepted again if the age fits. A class is only suggested if it has a place left and time to write, and only with pupils of its ages whom it doesn't have yet.

**Both teachers approve.** Only a class's own teacher accepts for it, and only the pupil's nickname and the stop's town as they are then. Only a circus teacher who isn't that person approves for the circus. A pairing has envelopes exactly when the circus has approved every line of the one to the school, and the town teacher has accepted the present nickname and town. The one to the circus has that nickname. Otherwise the pairing shows an approval as missing. Converting an earlier release's pairing keeps the approvals that it recorded, and makes up none.

**Who changes what.** Only the circus changes its pupils and its tour. Only a class's teacher changes it, and never to another stop, though the circus may remove it. A class never has more pairings than places, and no class is left without its stop, no pairing without its class or pupil, and no letter without its pairing. A pairing always names who proposed it, and only the class's teacher or the circus changes or closes it. Closing it leaves a closure that says which side did so, until it's proposed again. A closure is listed for at most 30 days and isn't edited in that time. After that, the job that erases notes empties its note and changes nothing else.

**Meetings.** A meeting is only booked from the open offer, with the same day, times and place, by the side that didn't make it. One side is the class's teacher and the other is someone else at the circus, and only they drop an offer or cancel a booking. A meeting is only offered or booked while the class has an agreed pairing, for today or later, and at least 30 minutes from any other class's booking. Every booking and offer stays within its stop's dates, and its class has a pairing that its teacher has accepted, even if she has to accept it again. New dates or a closed pairing call off only those that would break this rule. A meeting lists just the pupils whose pairings are agreed now.

**Who sees what.** Nothing that a town teacher looks up tells them of a pupil who isn't proposed to them or paired with them, even by a count or a refusal. A closing note or a meeting's place is shown as it was typed, though, so it can still name a child. A town teacher is only shown their own classes, pairings and meetings, apart from the times that are taken, and the tour shows them no addresses or bookings. They're only given a contact at the circus for their own pairing, and it's a circus teacher or admin who isn't disabled. An email about a class never goes to a disabled account, and only goes to someone who is at the circus as it's sent, or to the person whom it records as the class's teacher.

### Where the proofs stop
They stop at the server's reply, so nothing about the page is proved. They take Stet's word for the store and for who is signed in, and they take today's date and the saved holidays as given. They mostly rule out wrong answers, so they'd also pass a server that refused every change, found no deadlines, sent no email or left things off its lists.

A few rules are checked as the server runs. Every change is checked to leave each stop ending by the day that the next begins, from which it's proved that no two overlap. It's also checked that only the circus sets someone else's name, and that a meeting is from 7:00 to 21:00, ends after it starts and has a place. A new release checks that the rows it finds are within their places, point at nothing that's gone, and have meetings that fit their stops and each other.

## What's only tested
`stet test --thorough --scripts` runs all of these, and the example above.

**Against slow, plain models,** the tests find that the deadlines are the latest that would work, and that the suggestions place as many pupils as any arrangement could. Every proposal, approval, closure, letter and step of a meeting that's allowed is accepted. Each step of a meeting or calling off sends one email to the other side, and a class is emailed exactly when an edit undoes its acceptance. With 0 days to spare, both teachers are warned exactly when no reply can come in time, or, once both sides have written, when one has no letter in time.

**Letters and pairings.** It's only tested which day it is in the circus's time zone, which of its two stops a letter goes to with 0 days to spare, which stop the tour marks, and which day a teacher is told to wait for. So are the warnings that follow from days to spare, that a class is shown with its own deadlines, that its holidays are saved as typed, and which of the fitting pairs are suggested. The proofs take whatever was saved as approved, so it's only tested that a teacher approves or confirms just what they were shown, and that no two nicknames read alike.

**Meetings.** The tests cover which times are shown as taken, the warning that there's no school, which bookings a form or a question says it would call off, and that a place has left the rows and the files once its meeting is called off.

**Emails.** The tests cover each email's words, that it's sent, to whom, and that it names no pupil or meeting place. They cover the limits of five a day on a class's lapses and offers, and that changing the days to spare emails nobody. They find that each person's emails come in order whatever the relay does, across a crash or an upgrade, that one person's hold back nobody else's, and when one is given up.

**Privacy.** The tests find that no call, including those that write, gives a town teacher a hint of an unproposed pupil, of an address before they've agreed, or of another teacher's class, pairing, meeting or email address, beyond the times that are taken. They can't try every argument, and print the calls that they skimp on. It's also only tested which contact is given, and that a note has left the rows and the files a day after its listing ends.

**The rest.** The tests cover roles and signing in, races, crashes and stale screens, and the page's lists, dates and drawing. They also start this release on data that five earlier ones wrote, with every kind of email left waiting.

## The page
The page uses Stet's look, data table, dialogs, toasts, combobox, avatars and icons. We left out its tabs, since each list is short enough to show whole. The timeline is drawn by hand, since Stet has no part for charts.

## Putting it online
For a hosting service, run `stet release --verify --target x86_64-linux-gnu` and then `stet deploy docker`, which adds a Dockerfile and out/backup. Ship everything in out/, and give it these settings. `stet doc DEPLOY BACKUPS` has the rest.
- HOST=0.0.0.0 serves other machines, and PORT is 8080 by default. HOSTS lists the names that people call it by, separated by commas, such as penpals.example.com or a router's nas.lan or nas.fritz.box. The server refuses any other, apart from an address or a local name such as localhost.
- STET_BEHIND_PROXY=https says that a proxy in front of it handles TLS. With no proxy, as on a local network, set it to `none`. Passwords and cookies then travel unencrypted.
- DATA is the folder that it saves in, which has to be on a disk that lasts. After the first start, set DATA_THERE=1, so that it won't start empty if that disk is missing. Back it up with `out/backup --from FOLDER --to NEW_FOLDER`, and never with cp.
- ADMIN_EMAIL and ADMIN_PASSWORD add an admin, who is the first circus teacher. Use an address that's yours, since its mail can reset the password. If no admin can sign in, a new address adds another.
- SMTP is the mail relay's HOST:PORT, and SMTP_LOGIN is user:password@HOST if it needs a login. MAIL_FROM is the sender's address, and SITE_URL is where a mail's links lead.

### When the mail relay is down
Emails about classes wait, also across a restart, and each person's are sent in order, for up to eight people at a time. **One that the relay still won't take three days after its step is given up, and is never sent.** So is one that the relay refuses for good. Each of those is logged as an error, and the person's later emails still go.

### Erased notes
A closure is listed for 30 days after the day of closing. Within an hour after that, a running server erases its note, and within a day the note has left the files in DATA. A server that was stopped catches up once it starts. The note may still linger:
- in backups, for as long as you keep them, including any that a deploy makes by itself;
- in DATA/state.before.*, if you've ever forced an earlier release to start, until you delete those files;
- in disk blocks that the files no longer use, so encrypt the disk;
- in the browser of a teacher who typed it and never sent it, and in any copy that a teacher made.

### Upgrading
This release opens the data of every earlier one, with its waiting emails. **Back up first, since no earlier release will start on the data afterward.**

To tell which release you have, look in the saved/ folder of the source that you built it from, and take the highest number that begins a file's name. This release's is 0013. Then read each paragraph that covers your number.

**From 0010,** there's nothing else to do, and open tabs go on working.

**From 0009 or lower,** which didn't email a teacher when the visit moved, waiting emails are put in order as the server starts. An open tab needs a reload before it can remove anything that takes a booking with it. If the circus has set days to spare, a letter may now be sent on to a short stop, and a class at such a stop may have earlier deadlines. Nobody is emailed about that.

**From 0008 or lower,** whose Tour screen has no days to spare, the tour starts with 0 of them, so its addresses and deadlines stay as they were. An open Tour tab needs a reload before it can save the name and times.

**From 0005 or lower,** which didn't record the nickname and town that a teacher accepted, **every accepted pairing's letters stop until its town teacher accepts it once more.** That needs the age to fit, but not the deadline. Each pairing says so on its screen, but nobody is emailed to ask for it, so tell the teachers yourself. Each confirmation is emailed to the other teacher, like any approval. Notes are also erased from closures that are no longer listed.

**From 0001,** the first release, the circus teacher has to approve each of its pairings once more too, since it didn't record the class's name. She should read that name first, since it goes on the envelope. An email that the first release left waiting is dropped. Both hold even if you ran other releases in between.
