# Notes
README.md says what *open*, *blank*, a *spell*, a *request* and an *appeal* mean.

## Rules that always hold
Who may do what:
- A visitor can only sign in. People join by a captain's invitation, and never by one from someone
  who has since stopped being a captain.
- A member marks their own shifts, answers their own requests, and sees who is in the brigade and
  the log of the captains' changes.
- A captain is a member too. Only a captain sees the gaps or anyone else's email address, changes the
  truck, the qualifications and the settings, invites or removes people, and makes or ends an appeal.

Cover:
- A shift counts as covered exactly when the truck has seats, and each place can be given a different
  qualified person who is free or has accepted a request.
- A shift that isn't over takes its mark from the first of these that applies: dates away, which make
  it impossible, a hand mark or a reply, and the usual week. A usual "free" or "in a pinch" never
  counts beyond that week's end. This one mark counts for the board, requests and mail.
- A shift that's over can't be marked or accepted.
- Someone who has left is never counted or sent a reminder. Removing them takes them off every seat
  and deletes their marks, replies, usual week and dates away, and none of that returns if they do.

Asking:
- A member is asked just when the shift is open, they would fill one more place, they haven't replied,
  and either their mark is "in a pinch", or it's blank and a captain has appealed.
- So nobody is asked about a shift that's covered or over, that they've declined, or that's impossible
  for them, whether by hand, by dates away or by a usual week of any age.
- Nobody is signed up for a shift that's impossible for them. An appeal by itself changes no mark and
  covers no shift, and answering one counts its member for that shift alone.
- Nobody gets the same kind of reminder twice in a day.

Privacy:
- Nobody but me sees my marks, usual week, dates away, requests or replies, or whether I'm shown an
  appeal. Nobody else can change them, except by removing me. They're in neither the captains' log nor
  the server's, which therefore has no audit line for a write.
- Nobody sees who is in a crew. The board says no more of who is available than its empty places do,
  and names no other skill that would help.
- Declining changes nothing that anyone else can see. Backing out looks the same as no longer being
  free, and "I can come" looks the same as "free".
- Every change that a captain makes to the seats, the qualifications, the people or their roles is
  logged, and the log is never rewritten.
- If a full crew is possible, but not without me, I'm warned. No warning depends on anyone's marks or
  replies.
- If someone else's change makes me easy to guess, I have a notice until I dismiss it myself. Nobody
  else can see my notices, or tell whether I've dismissed one.

Pressing:
- On "My week" and "Usual week", my own marks, and requests or appeals that come and go, never move the
  days. That's at any width from 320 pixels, however far I've scrolled. No press on a mark is ignored
  or held back.
- For a second after anything under Requests comes, goes or moves, a click never answers for a
  different shift than was in that spot before.

## Other rules that a user would notice
The calendar:
- A day shift is 06:00 to 18:00, and a night shift is 18:00 to 06:00, by the brigade's time zone.
  That's UTC until a captain chooses one. Weeks start on Monday, and *today* changes at 06:00.
- Each day, the answers and appeals from before last week are deleted, and so are the spells that
  ended then.

Marks:
- A hand mark can be changed but not cleared. Choosing a mark makes one, even if it's the usual mark,
  and so does any reply. A shift that's over shows only its hand mark.
- "Left to mark" counts the week's blanks that aren't over.
- "Copy last week" copies hand marks, even from beneath a spell away. An acceptance or a refusal is
  copied as "in a pinch". An "I can come" isn't copied, unless its member has since chosen a mark for
  that shift, even "Free", or it was saved before the two were told apart.
- A usual week gives each of a week's 14 shifts a mark or none, and applies at once. It ends with the
  Sunday of the eighth week, where the first is the one in which it was last changed or called "Still
  right". One that has run out is kept, and one with no marks is gone.
- A spell away runs from 06:00 on its first date to 06:00 after its last. Spells may overlap or be the
  same, and one that's over isn't listed. A shift away can't be marked or replied to, and isn't on the
  Requests screen.
- Adding a spell backs its member out of each open shift in it that they had accepted. The form first
  says how many, and if there are more by the time it's sent, nothing is saved until it's sent again.
  Hand marks and refusals apply again if the spell is cancelled, but an acceptance never returns.

Requests and appeals:
- Everyone who could fill a place is asked at once, even if the crew would still be short, or they
  would only help by a change of seats. Whoever accepts first is counted, and anyone who is then no
  longer needed is told so.
- An acceptance stands until its member backs out or changes the mark, even if others become free.
  Backing out counts as declining. Someone who has declined is only asked again if they reconsider.
- An appeal lasts until its shift is over, or any captain ends it. While the shift is covered it's
  hidden, and it comes back if a gap opens again. Making or ending one twice changes nothing, and
  neither is logged or mailed.
- Requests and appeals are cards, one for each shift and in order of shift, which name the member's
  seats that would help now. If a request's shift has an appeal, its card says so. Both count for the
  number beside Requests, the 16:00 mail, and the banner above the days on "My week", which names the
  soonest and leads to Requests, or says that nothing is waiting.
- "I can come" marks the shift free by hand, and is refused unless the member has that appeal's card.
  The words are the same whether there's no appeal or they wouldn't help, so that nobody can use it to
  look for gaps.
- For a second after any change under Requests, even by the member's own reply, its buttons are
  dimmed. A press that begins then sends nothing, and says so. Every confirmation there names its
  shift, with the date.

The truck and the board:
- A truck has up to 12 seats with different names, and each has 1 to 8 places.
- Characters that show nothing (Unicode's default ignorable ones) don't count when seats' names are
  compared, and a name made only of them is blank. Letters that merely look alike are allowed. A seat
  that's already saved can keep its name, even when its places change.
- The board says nothing of shifts that are over.

Warnings and notices:
- Among some group of people, a person is needed if, with the whole group available, taking them away
  would leave one more place empty, however the rest were seated. A seat has nobody to spare if
  someone in the group is qualified for it, and all of those who are qualified are needed.
- The Truck screen says "Nobody to spare" of those seats, where the group is everyone, unless it says
  "Too few qualified". A member's Privacy screen says "Easy to guess" of each such seat of theirs.
  There the group leaves out every captain but that member, and anyone who hasn't joined.
- A member gets a new notice, but no mail, each time that a captain's change gives them "Easy to guess"
  on a seat where they didn't have it just before. A seat that's renamed or moved is the same seat.
  The captain who made the change gets none, and nor does anyone who hasn't joined.
- A notice stays even if the change is undone, the seat goes, or its member is removed and brought
  back.

People:
- Two people can have the same name, so a captain's tables show each one's email address too. The
  Privacy screen lists everyone who hasn't left, in order of name, with their role, and "Invited" if
  they haven't joined.
- Any captain can demote or remove another, but not themselves.
- The question that confirms a removal says what will be deleted, but never whether the person has any
  of it. Their two mail switches are kept. If an earlier release removed them, their answers are
  deleted when the server starts, unless it also brought them back.
- Demoting or removing a captain withdraws, for good, every unused invitation that they sent or sent
  again. Whoever does it is first told whose will end, and can cancel. If there's another by the time
  they confirm, nothing is changed until they choose it again.
- An invitation from before senders were saved counts as that of every captain who has joined, even
  once it's sent again. If the log shows that its name was invited by someone who was no longer a
  captain at the upgrade, it stays listed, but its link is refused until a captain sends it again.

The log:
- It has a line for each invitation that's sent or sent again, with the name and role that it has
  then, and for each withdrawal, change of role, removal and return. A change's own line comes before
  those for the seats and the invitations that it cost. A change to the people that's refused, or that
  changes nothing, has no line, and nor has a captain whom ADMIN_EMAIL adds.
- A line keeps the name that its captain had then. If they've since changed it, a note below the line
  gives the new one. A line from before names were saved keeps the name that it showed at the upgrade.
- The log, the notices, the Privacy screen's list of people and the list of invitations that will end
  show a control character or a direction mark in a name as "�".

Mail:
- A member who opts in is mailed at about 16:00, if a request or an appeal is waiting for a shift in
  the next three days. One who turns on the second switch is mailed on Friday at about 16:00, if next
  week has a blank, with a link to that week. Neither mail names a shift.
- If the server or the mail relay is down then, both kinds go when it's back, provided that's before
  22:00 that day. A mail that's any later is dropped. If the app has no record of an earlier mailing,
  as after an upgrade, from 17:00 it takes that day's to have gone.
