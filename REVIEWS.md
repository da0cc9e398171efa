# Reviews

## 2027-01-09, of a9c1315
**No bug found.**

### What I tried
- On the built server, 299 random tours with one-day stands, shared days, stops that take no mail and holidays, each with ten settings of the post. The first letter's deadline, the tour's mark and the envelope all matched a model of NOTES.md that I wrote.
- A season of 52 stops, 60 pupils, 160 classes and 480 pairings. The five main lists each came back within 30 ms, and the slowest screen took 1.5 s in Chromium. An envelope prints on one page, and the schedule has all 160 bookings.
- Another town teacher and a visitor asking for someone's pairing, class and meeting. Four classes confirmed for one hour at once, twelve proposals for two places at once, a lost reply, a kill of the server, and a restart while the mail relay was down.
- Inviting someone who has an account, joining with an invited address, editing a class from two places, changing the time zone, and a tab left open for nine days.
- The longest names and addresses, markup and control characters in them, and holidays in 2000 and 2999.

### For the owner to decide
The program does each of these as NOTES.md says, or NOTES.md is silent, but each could cost a child a letter. They start from the ticket's tour: Ashby from March 1 to 8, Bramley 9 to 15, Corfe 16 to 22 and Dunmore 23 to 29, with Pip agreed with Ann's Owls in Dunmore.

1. **A deadline can leave the reply no days to spare.** Set 2 days to spare, and blank Dunmore's address. The reply's deadline moves from March 16 to March 18, so it's due on the day that the circus leaves Corfe. On March 11, Mo is still suggested for the Owls. Neither the suggestion nor the deadlines mention the risk, which is only shown under Ann's envelope on the day. A one-day stand in Dunmore, with 3 to spare, leaves the reply 1. Should the deadline be the last day that gives the reply its days to spare?
2. **A letter never skips a stop to get its days to spare** (the first question in NOTES.md). Set 2, and blank Bramley's address. On March 3 and 4, Ann's letter goes to Ashby with 1 and 0 days to spare, and the warning. The ticket would send it to Corfe, and SPEC.md forbids that.
3. **A reply that's mailed before its deadline can be late** (the second question in NOTES.md). Set 3, and have Dunmore end on March 23. The deadline is March 17, but a reply mailed on March 16 goes to Dunmore, where Pip can't have it before the visit. Ann is warned until she presses "I've mailed it".
4. **"Both sides have written" is shown as good news when no reply will come in time.** It replaces the warning in 3. It also appears if the Owls write on March 1, and Pip first writes on March 21, due two days after the circus arrives. And it stays if Ann replies to Bramley on March 9, due March 13, and Bramley is then cut to end on March 11. Her first screen then has no warning, and nobody is emailed. "This may miss the circus" is only in the pairing's list of letters, and on the circus's first screen.
5. **A letter that's marked a day late is listed at the wrong stop.** With 0 to spare, Ann mails to Ashby on March 3. If she opens the page and presses "I've mailed it" on March 4, the circus is told that it went to Bramley. She has no way to give the real day or stop.
6. **A letter to a school's old address gets no warning.** Pip's letter is marked as mailed on March 1, Ann then corrects the school's address, and the circus approves it. The letter is still listed as due at the school on March 5, and the next step is the class's reply.

## 2027-01-09, of 154d008
**One bug found.** This review looked where the one above didn't.

### The bug: a teacher's last email can say that a cancelled meeting is booked
**Input,** on the built server. Pip is agreed with Ann's Owls, and Ann has offered a meeting from 10:00 to 11:00.
1. The mail relay starts answering 421, to say that it's busy.
2. The circus confirms Ann's offer, and a minute later cancels the booking.
3. A minute after that, the relay takes mail again.

**The right answer.** Ann's last email about the meeting says that it's cancelled. NOTES.md has each step emailed so that the other side knows of it without looking, and a teacher who goes by these would bring her class to a meeting that the circus has dropped.

**What it did.** Ann got "A meeting was cancelled", and 31 seconds later "A meeting is booked", for the same day and times. Each is dated when it was sent, and neither says when the step was taken, so it reads as though the meeting is back on. Her screen is right, but no later email corrects it. With ten classes doing this at once, nine teachers got the two in that order. With the relay up, none did.

A meeting that's moved goes wrong too. In step 2, instead of cancelling, have Ann offer 14:00 and the circus confirm it. Three of the ten teachers' last "A meeting is booked" gave 10:00, while the schedule had 14:00.

### What else I tried
- In Chromium: double clicks on Propose, Accept and "It has arrived", Enter held down on Accept, forms that are cancelled or reloaded, Back after signing out, a second teacher on the same browser, and being demoted with the pupils' list open. Six browser languages and time zones, from Pago Pago to Kiritimati, all showed the same days.
- Two admins demoting each other at once, 150 times, and a teacher offering classes while being disabled. Inviting again, or deleting, someone of a higher rank. Email addresses with accents, capitals or an apostrophe, and classes sent with huge or repeated holiday ids.
- An upgrade from the release before days to spare, with letters, meetings, waiting mail and open tabs, and then going back to that release. Each of the store's files cut short, which either lost nothing or stopped the start.
- Five years of stops, with 520 classes and 2,080 pairings that each have a letter. The five main lists each came back within 0.2 s. In Chromium the first screen took 2.7 s, and Matches 7.5 s.

### For the owner to decide
NOTES.md allows each of these or is silent. They start from the same tour and pairing as the cases above.

1. **An email that waits three days is never sent.** Book a meeting, take the relay down, and cancel the booking. Ann is told if the relay is back after 70 hours, but not after 80. A wrong mail setting that's left over a long weekend could be enough.
2. **Nobody is emailed when the visit moves.** Remove Corfe, and bring Dunmore forward to March 16 to 22. The first letter's deadline moves from March 11 to March 4, and Ann only learns that the circus is coming a week early if she looks. Moving Dunmore to June sends nothing either. She's only emailed if it calls off a booking or an offer.
3. **Ending the last pairing calls off the booking, and the question doesn't say so.** Book March 24, and propose Mo to take Pip's place. If Ann ends Pip's pairing before she accepts Mo, she's only told that "its addresses and its list of letters will be gone". The booking goes too, the email about that goes only to the circus, and her first screen doesn't mention it. "Remove Pip?" doesn't mention the booking either. The stop's form does warn of the same loss.
4. **An email names a class, but not its school or its teacher.** Pair Pip with Bo's class too, also called Owls, as two classes called "Year 4" would be. When Bo closes his pairing, the circus reads "About Owls … please send it no more letters", and its first screen has "Pip & Owls" under both Agreed and "Closed lately".
5. **A letter's Undo doesn't ask, and can't be taken back.** Pip's letter is mailed on March 1, and isn't ticked off. If the circus presses its Undo by mistake on March 12, the first letter is shown as overdue. Marking it again records March 12, and warns that the reply may be late.
6. **A nickname can pass to another child while a letter to it is in the mail.** Ann mails to Pip. Rename Pip to Pippa, and add a new pupil called Pip. That's allowed with no warning, and the letter is listed as "Owls to Pippa", though its envelope says Pip.
