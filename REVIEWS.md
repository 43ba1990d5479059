# Reviews

## 2027-01-09, at 9475622
**I found no bug.** The gaps below could still hurt a member, so they're for the owner to decide.

### What I tried
- On the built server, 3,000 random marks, usual weeks, spells, appeals, replies, removals and kills
  among eight people. After each, the board and the actor's inbox agreed with a model of my own.
- Every route as a stranger and as a member, a repeated call, two people taking the last place at
  once, two captains demoting each other at once, and a leaver's old session and invitation.
- Odd names, addresses and dates, and restarts with the same ADMIN_EMAIL and with another.
- In Chromium, at desktop and phone sizes: double clicks, quick changes of a mark, editing or
  removing a seat that someone else has changed, 12 seats, and signing out in a second tab.
- Whether a refusal shows in the captain's headers or live updates, or in the server's log.
- In scenes: a mail relay that's down for up to five and a half hours, and a screen that's left open
  as its shift ends, in UTC and in Adelaide.

### For the owner to decide, worst first
1. **A shift's details can show that one person is free, with no warning and nothing in the log.**
   Start with the usual truck. Ann, Bo and Cy can drive, Ann, Di and Ed can lead, and all twelve
   members are firefighters. Ann and two plain firefighters are free on Tuesday night, and nobody
   else is. The details say "Missing: Crew leader. One more Driver would also help, since someone
   could then change seats." Only Ann can do both, so the captain knows that she's available and is
   the driver. She has no "Easy to guess". The documents allow that a gap can hint, but their example
   is of people who aren't available, and NOTES.md says that nobody sees who is in a crew. Is that
   sentence of the details worth it?
2. **A captain can read one member's whole week, and that member gets no notice.** Take twelve
   firefighters, of whom three can drive and three others can lead, each free for about half of next
   week. Give Firefighter 8 places, read the board, take Ann off that seat, and read it again. The
   shifts that lost a person were exactly those that she had marked free, with all 14 right. Nobody
   got a new notice, and Ann had no warning. The log has the changes, as README.md says, but nothing
   tells her to look, and they read as routine.
3. **"I can come" is copied to the next week.** Cy answers an appeal for Tuesday night, and then
   presses "Copy last week" on the following week. That Tuesday night is marked free, so one favour
   counts him toward a crew that he didn't offer to join. An acceptance is never copied. It follows
   from the ticket, which makes "I can come" a hand mark.
4. **A usual "impossible" runs out too.** On 1 March Cy makes Tuesday night impossible in his usual
   week, and turns on the 16:00 mail. On 26 April the captain appeals for the next night. Cy is shown
   it, and is mailed. The eight weeks are there so that nobody is counted for ever, but since appeals
   they also end a member's protection from being asked.

NOTES.md's open question, on whether an appeal should reach someone who has said no, is still open.
Not asking them agrees with SPEC.md.

### What README.md calls proved
I made three slips in a copy, and `stet prove` still passed, so README.md now names each gap.
- "Before last week" was moved two years ahead, so that every answer and appeal would be deleted.
- The 16:00 mail looked 30 days ahead.
- Cancelling a spell backed its member out of every acceptance from today to the spell's end. An
  ordinary run of src/away.tests and src/model.tests missed that too.

## 2027-01-09, again, at 6b8313b
**I found no bug.** I looked where the review above didn't, and its four gaps still await the owner.

### What I tried
- An upgrade from the release at d507688, going back to it, and a second server on the same data.
  Data files cut short or missing: the server either had everything, or refused to start.
- The 16:00 mail through a real SMTP connection, with full, unknown and hanging mailboxes among good
  ones. The good ones all went at once, and the server's log didn't say whose had failed.
- Today's shift in all 598 time zones, against Python's. In scenes, six weeks of both mails in five
  zones, four of which change their clocks, and a screen that's open as the week turns.
- Invitations that are sent again, expired or held up, a reset link across a removal, a change of
  password, and an ADMIN_EMAIL that belongs to a member, a leaver or someone who is invited.
- A mark that's late, repeated or lost and is then changed, with a restart, a reload or a sign-out.
- In Chromium: a shared computer, a session that ends with a mark unsent, a captain who is demoted
  with the board open, a frozen tab, double taps, dragging seats, and mistyped dates and zones. Also
  320 pixels wide, dark and forced colors, long names, and browsers in other languages and zones.
- 150 members with mixed skills on the largest truck, where the slowest call that I timed took 0.1 s.
- Cancelling overlapping spells, which README.md says isn't proved to keep other acceptances. It did.

I couldn't try out/backup, since `stet deploy docker` needs a tool that this copy of Stet lacks.

### For the owner to decide, worst first
1. **A captain who is removed can come back through their own invitation.** Kay, a captain, invites
   a second address of hers as "Lee", a captain, and keeps the link. The other captain removes Kay.
   She then uses the link, reads the board, and removes that captain and a member, which deletes the
   member's marks for good. It's all logged, and Lee is listed as "Invited", but the question that
   confirms a removal says nothing of invitations. README.md allows for a second address, but not
   that it outlasts a removal. Should a leaver's unused invitations end, or be pointed out?
2. **With a mouse, a member can sign up for the wrong shift.** Di has requests for two nights, and is
   moving the pointer toward the first one's "Accept". Ed accepts that night a quarter of a second
   before she clicks, so the second card takes its place, and she accepts that one. A new appeal
   above her card does the same with "I can come". She's told only "You now count toward that crew"
   or "That shift is now marked free", with no shift named, so she may be counted without knowing.
   The page does stop the press if it's a tap, or if the pointer was already on the button.
3. **"Send the invitation again" can undo another captain's withdrawal.** Ivy is invited as a
   captain. One captain opens her menu and loses the network for a moment, and Kay withdraws the
   invitation. The first then presses "Send the invitation again". Ivy is invited afresh, as a
   captain, and only the log shows that it had been withdrawn. A change to a seat from a screen
   that's behind is refused.
