# Reviews

## 2027-01-09, of a9c1315
**No bug found.**

### What I tried
- On the built server, 299 random tours with one-day stands, shared days, stops that take no mail and holidays, each with ten settings of the post. The first letter's deadline, the tour's mark and the envelope all matched a model of NOTES.md that I wrote.
- A season of 52 stops, 60 pupils, 160 classes and 480 pairings. The five main lists each came back within 30 ms, and the slowest screen took 1.5 s in Chromium. An envelope prints on one page, and the schedule has all 160 bookings.
- Another town teacher and a visitor asking for someone's pairing, class and meeting. Four classes confirmed for one hour at once, twelve proposals for two places at once, a lost reply, a kill of the server, and a restart while the mail relay was down.
- Inviting someone who has an account, joining with an invited address, editing a class from two places, changing the time zone, and a tab left open for nine days.
- The longest names and addresses, markup and control characters in them, and holidays in 2000 and 2999.

### For the owner to decide
The program does each of these as NOTES.md says, or NOTES.md is silent, but each could cost a child a letter. They start from the ticket's tour: Ashby from March 1 to 8, Bramley 9 to 15, Corfe 16 to 22 and Dunmore 23 to 29, with Pip agreed with Ann's Owls in Dunmore.

1. **A deadline can leave the reply no days to spare.** Set 2 days to spare, and blank Dunmore's address. The reply's deadline moves from March 16 to March 18, so it's due on the day that the circus leaves Corfe. On March 11, Mo is still suggested for the Owls. Neither the suggestion nor the deadlines mention the risk, which is only shown under Ann's envelope on the day. A one-day stand in Dunmore, with 3 to spare, leaves the reply 1. Should the deadline be the last day that gives the reply its days to spare?
2. **A letter never skips a stop to get its days to spare** (the first question in NOTES.md). Set 2, and blank Bramley's address. On March 3 and 4, Ann's letter goes to Ashby with 1 and 0 days to spare, and the warning. The ticket would send it to Corfe, and SPEC.md forbids that.
3. **A reply that's mailed before its deadline can be late** (the second question in NOTES.md). Set 3, and have Dunmore end on March 23. The deadline is March 17, but a reply mailed on March 16 goes to Dunmore, where Pip can't have it before the visit. Ann is warned until she presses "I've mailed it".
4. **"Both sides have written" is shown as good news when no reply will come in time.** It replaces the warning in 3. It also appears if the Owls write on March 1, and Pip first writes on March 21, due two days after the circus arrives. And it stays if Ann replies to Bramley on March 9, due March 13, and Bramley is then cut to end on March 11. Her first screen then has no warning, and nobody is emailed. "This may miss the circus" is only in the pairing's list of letters, and on the circus's first screen.
5. **A letter that's marked a day late is listed at the wrong stop.** With 0 to spare, Ann mails to Ashby on March 3. If she opens the page and presses "I've mailed it" on March 4, the circus is told that it went to Bramley. She has no way to give the real day or stop.
6. **A letter to a school's old address gets no warning.** Pip's letter is marked as mailed on March 1, Ann then corrects the school's address, and the circus approves it. The letter is still listed as due at the school on March 5, and the next step is the class's reply.
