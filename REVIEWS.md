# Reviews

## 2027-01-09, at 9475622
**I found no bug.** The gaps below could still hurt a member, so they're for the owner to decide.

### What I tried
- On the built server, 3,000 random marks, usual weeks, spells, appeals, replies, removals and kills
  among eight people. After each, the board and the actor's inbox agreed with a model of my own.
- Every route as a stranger and as a member, a repeated call, two people taking the last place at
  once, two captains demoting each other at once, and a leaver's old session and invitation.
- Odd names, addresses and dates, and restarts with the same ADMIN_EMAIL and with another.
- In Chromium, at desktop and phone sizes: double clicks, quick changes of a mark, editing or
  removing a seat that someone else has changed, 12 seats, and signing out in a second tab.
- Whether a refusal shows in the captain's headers or live updates, or in the server's log.
- In scenes: a mail relay that's down for up to five and a half hours, and a screen that's left open
  as its shift ends, in UTC and in Adelaide.

### For the owner to decide, worst first
1. **A shift's details can show that one person is free, with no warning and nothing in the log.**
   Start with the usual truck. Ann, Bo and Cy can drive, Ann, Di and Ed can lead, and all twelve
   members are firefighters. Ann and two plain firefighters are free on Tuesday night, and nobody
   else is. The details say "Missing: Crew leader. One more Driver would also help, since someone
   could then change seats." Only Ann can do both, so the captain knows that she's available and is
   the driver. She has no "Easy to guess". The documents allow that a gap can hint, but their example
   is of people who aren't available, and NOTES.md says that nobody sees who is in a crew. Is that
   sentence of the details worth it?
2. **A captain can read one member's whole week, and that member gets no notice.** Take twelve
   firefighters, of whom three can drive and three others can lead, each free for about half of next
   week. Give Firefighter 8 places, read the board, take Ann off that seat, and read it again. The
   shifts that lost a person were exactly those that she had marked free, with all 14 right. Nobody
   got a new notice, and Ann had no warning. The log has the changes, as README.md says, but nothing
   tells her to look, and they read as routine.
3. **"I can come" is copied to the next week.** Cy answers an appeal for Tuesday night, and then
   presses "Copy last week" on the following week. That Tuesday night is marked free, so one favour
   counts him toward a crew that he didn't offer to join. An acceptance is never copied. It follows
   from the ticket, which makes "I can come" a hand mark.
4. **A usual "impossible" runs out too.** On 1 March Cy makes Tuesday night impossible in his usual
   week, and turns on the 16:00 mail. On 26 April the captain appeals for the next night. Cy is shown
   it, and is mailed. The eight weeks are there so that nobody is counted for ever, but since appeals
   they also end a member's protection from being asked.

NOTES.md's open question, on whether an appeal should reach someone who has said no, is still open.
Not asking them agrees with SPEC.md.

### What README.md calls proved
I made three slips in a copy, and `stet prove` still passed, so README.md now names each gap.
- "Before last week" was moved two years ahead, so that every answer and appeal would be deleted.
- The 16:00 mail looked 30 days ahead.
- Cancelling a spell backed its member out of every acceptance from today to the spell's end. An
  ordinary run of src/away.tests and src/model.tests missed that too.
