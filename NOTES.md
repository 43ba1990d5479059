# Notes

## Rules that always hold
Who may do what:
- A visitor can only sign in. People join by a captain's invitation.
- A member marks their own shifts, answers their own requests, and sees who is in the brigade and
  the log of the captains' changes. Only a captain sees anyone else's email address.
- A captain is a member too. Only a captain sees the gaps, changes the truck, the qualifications and
  the brigade's settings, invites or removes people, and makes or ends an appeal.
- Nobody joins by an invitation from someone who has since stopped being a captain.

Cover:
- A shift counts as covered only when every seat has a different qualified person, who is free or
  has accepted a request. "In a pinch" counts only once it's accepted.
- A shift always counts as covered when such a crew exists.
- Someone who has left the brigade is never counted. Nothing that I marked or accepted before I was
  removed ever counts again, and nor does the usual week or a spell away that I had then.

Marks:
- A shift that isn't over takes its mark from the first of these that applies: dates away, a mark
  made by hand, the usual week. That's the mark that counts for the board, requests and mail.
- On my dates away I'm never counted or asked, whatever I marked, accepted or usually do.
- My usual week never overrides a hand mark or a reply. Its "free" and "in a pinch" never count
  beyond its end.

Requests:
- Nobody is asked to cover a shift that they marked impossible, or signed up for one, even by an
  appeal. Nor does an appeal reach someone who is away or has declined.
- Nobody is asked about a shift that's impossible in their usual week, unless they've given it
  another mark by hand.
- A member is asked just when they haven't replied, they would fill one more seat, and either their
  mark for the shift is "in a pinch", or it's blank and a captain has appealed.
- An appeal by itself changes nobody's mark, and covers no shift.
- Answering an appeal never counts me for another shift.
- Nobody is shown an appeal for a shift that's covered or over.
- For a second after anything under Requests comes, goes or moves, a click never answers for a
  different shift than was in that spot before.

Privacy:
- Nobody but me sees my marks, my usual week, my dates away, my requests or my replies, and nobody
  else can change them, except that removing me deletes them all. None of them is logged.
- Nobody sees who is in a crew, or whether anyone else is shown an appeal.
- The board says no more of who is available than its empty places do. It names no other skill that
  would help.
- The server's log doesn't say who marked a shift or replied, so it has no audit line for a write.
- Declining a request changes nothing that anyone else can see. Backing out of one that I had
  accepted looks the same as no longer being free, and "I can come" looks the same as "free".
- Every change to the seats or to who is qualified is logged, and the log is never rewritten.
- Every change that a captain makes to who is in the brigade, or to a role, is logged.
- If a full crew is possible, but not without me, I'm warned.
- No warning depends on anyone's marks or replies.
- If someone else's change makes me easy to guess, I have a notice until I dismiss it myself.
- Nobody else can see my notices, or tell whether I've dismissed one.

Marking, on "My week" and "Usual week":
- My own marks, and requests or appeals that come and go, never move the days. That's at any width
  from 320 pixels, however far I've scrolled.
- No press on a mark is ignored or held back.

Time:
- A shift that's over can't be marked or accepted.

Mail:
- Nobody who has left is sent a reminder, and nobody gets the same kind twice in a day.

## Other rules that a user would notice
- A day shift is 06:00 to 18:00, and a night shift is 18:00 to 06:00, by the brigade's time
  zone. That's UTC until a captain chooses one. Weeks start on Monday.
- This week and the next three can be marked, and a shift stays open until it ends.
- *Today* is the date of the shift under way, so it changes at 06:00.
- A hand mark can be changed but not cleared. Choosing a mark makes one, even if it's the usual
  mark, and so does any reply. A shift that's over shows only its hand mark.
- A shift is blank if it isn't away, and has no hand mark and no usual one. "Left to mark" counts
  those, and "Copy last week" and "Mark the rest" fill only those. Only hand marks are copied, even
  from beneath a spell away, and never an acceptance or a refusal.
- "Copy last week" leaves a shift blank if last week's was marked only by "I can come". Choosing any
  mark for that one, even "Free", makes it an ordinary hand mark. An "I can come" that an earlier
  release saved is one already.
- A usual week gives each of a week's 14 shifts a mark or none. It applies at once. "Free" and "in a
  pinch" last through the Sunday of the eighth week, where the week in which it was last saved is the
  first, and "impossible" until it's changed or cleared. Any change to it saves it, and so does
  "Still right". One that has run out is kept, and one with no marks is gone.
- A spell away makes both shifts of its dates impossible, from 06:00 on the first to 06:00 after the
  last. Its dates are in order, from today to 365 days after it. Spells may overlap or be the same,
  and a member can have 20 that aren't over.
- A shift away can't be marked or replied to, and isn't on the Requests screen.
- Adding a spell backs its member out of each open shift in it that they had accepted. The form first
  says how many, and if there are more by the time it's sent, nothing is saved until it's sent again.
  Hand marks and refusals apply again if the spell is cancelled, but an acceptance never returns.
- A spell that's over isn't listed.
- Everyone who could fill a seat is asked at once, even if the crew would still be short. Whoever
  accepts first is counted, and anyone who is then no longer needed is told so.
- For a second after any change to the cards or lists under Requests, even by the member's own reply,
  all of their buttons are dimmed. A press that begins then sends nothing, and says so.
- Every confirmation under Requests names its shift, with the date.
- An acceptance stands until its member backs out or changes the mark, even if others become free.
  Backing out counts as declining. Someone who has declined is only asked again if they reconsider.
- Any captain can appeal for a shift that's open and short, if the truck has seats, and can end any
  appeal. Doing either twice changes nothing, and neither is logged.
- An appeal lasts until it's ended or its shift is over. While the shift is covered it's hidden, on
  the board too, and it comes back if a gap opens again.
- An appeal is a card among the requests, in order of shift, which names the member's seats that
  would help now. Someone with a waiting request has just that card, which says that the captain has
  appealed and is answered like any other.
- "I can come" marks the shift free by hand. It's refused unless the member has that card then. The
  words are the same whether there's no appeal or they wouldn't help, so that nobody can use it to
  look for gaps.
- An appeal's card counts as a waiting request for the number beside Requests, the banner on "My
  week" and the 16:00 mail. It sends no mail of its own.
- The banner on "My week" is always above the days, and never over them. It names the soonest gap
  that the member could fill and leads to Requests, or else says that nothing is waiting.
- If someone could take either of two seats, the one that's listed first is filled. Requests and
  appeals also reach those who would help by a change of seats.
- Among some group of people, a person is needed if, with the whole group available, taking them
  away would leave one more place empty, however the rest were seated. A seat has nobody to spare if
  someone in the group is qualified for it, and all of those who are qualified are needed.
- The Truck screen says "Nobody to spare" of those seats, where the group is everyone, unless it
  says "Too few qualified".
- A member's Privacy screen says "Easy to guess" of each such seat of theirs. There the group leaves
  out every captain but that member, and anyone who is invited but hasn't joined.
- A member gets a new notice each time that a captain's change, to the truck or to the people, gives
  them "Easy to guess" on a seat where they didn't have it just before. A seat that's renamed or
  moved is the same seat. The captain who made the change gets none, and nor does anyone who hasn't
  joined. Warnings from before there were notices give none.
- A notice stays even if the change is undone, the seat goes, or its member is removed and brought
  back. No mail is sent for one.
- The board names the missing skill even if only one person has it. A request that hints at another
  member gives no warning.
- The board says nothing of shifts that are over, and a truck with no seats covers nothing.
- A truck has up to 12 seats with different names, and each has 1 to 8 places.
- Characters that show nothing (Unicode's default ignorable ones) don't count when seats' names are
  compared, and a name made only of them is blank. Letters that merely look alike are allowed. A seat
  that's already saved can keep its name, even when its places change.
- Two people can have the same name, so a captain's tables show each one's email address too.
- The Privacy screen lists everyone who is in the brigade, in order of name, with their role, and
  "Invited" if they haven't joined. It has nobody who has left.
- A change to the truck or the people takes effect at once, and needs no second person.
- The log has a line for each invitation that's sent or sent again, withdrawal, change of role,
  removal and return. One that's sent again gives the name and role that it has then, in one line. A
  removal or a withdrawal comes before the lines for the seats that it cost. A change to the people
  that's refused, or that changes nothing, has no line, and nor has a captain whom ADMIN_EMAIL adds.
- A line of the log keeps the name that its captain had then. If they've since changed it, a note
  below the line gives the new one. A line from before names were saved keeps the name that it
  showed when the server was upgraded.
- The log, the notices, the Privacy screen's list of people and the list of invitations that will end
  show a control character or a direction mark in a name as "�".
- Someone who is removed loses their seats, marks, replies, usual week and dates away, and gets none
  back if they return. The question that confirms a removal says so, but never whether they have
  any. If an earlier release removed them, their answers are deleted when the server starts, unless
  it also brought them back. Their two mail switches stay as they were.
- Any captain can demote or remove another, but not themselves.
- Either change withdraws every unused invitation that the captain sent or sent again, and logs
  that after its own lines. Bringing them back restores none, and people who have joined stay.
- The captain who makes that change is first told whose invitations will end, and can cancel. If
  there's another by the time they confirm, nothing is changed until they choose it again.
- An invitation from before senders were saved counts as every captain's, even once it's sent
  again. Someone who is invited as a captain, and hasn't joined, doesn't count as one for this.
- If the log shows that such an invitation's name was invited by someone who was no longer a captain
  at the upgrade, it stays listed, but its link is refused until a captain sends it again.
- Each day, the answers and appeals from before last week are deleted, and so are the spells that
  ended then.
- A member who opts in is mailed at about 16:00, if a request is waiting for a shift in the next
  three days.
- A member who turns on the second switch is mailed on Friday at about 16:00, if next week has a
  blank. That mail links to next week on "My week", and names no shift.
- If the server or the mail relay is down then, both kinds go when it's back, provided that's before
  22:00 that day. A mail that's any later is dropped. On the day of the upgrade to this rule, the app
  can't tell from 17:00 whether the old release has mailed, and takes it that it has.
