# Notes

## Open questions
1. **How much may a gap give away?** The brief has the captain see which skill is missing, and no
   individual's marks. Those pull against each other: "no driver" says that no driver is available,
   and a captain who leaves just one person qualified for a seat can read off when that person is.
   We show the gaps, and limit the harm in three ways. Impossible, in a pinch, declined and not yet
   marked all look alike. Every change to the seats or the qualifications goes in a log that all
   members read. And someone who is in a seat with nobody to spare is told so. Should such changes
   also wait a week, or need a second person? That would hinder the trick, but show wrong gaps
   meanwhile.
2. **Does "in a pinch" count toward a crew?** We say not until that member accepts a request.
3. **Is someone asked about a shift that they haven't marked?** We say no. Silence isn't an offer.
4. **Does anyone see who is in the crew?** We say no, since a name in a seat would be a mark.

## Rules that always hold
Who may do what:
- A visitor can only sign in. People join by a captain's invitation.
- A member marks their own shifts, answers their own requests, and reads the log of the truck.
- A captain is a member too. Only a captain sees the gaps, changes the truck, the qualifications and
  the brigade's settings, and invites or removes people.

Cover:
- A shift counts as covered only when every seat has a different qualified person, who is free or
  has accepted a request.
- A shift always counts as covered when such a crew exists.
- Someone who has left the brigade is never counted.

Requests:
- Nobody is asked to cover a shift that they marked impossible, or signed up for one.
- A member is asked just when they marked the shift "in a pinch", haven't replied, and would fill
  one more seat.

Privacy:
- Nobody but me sees my marks, my requests or my replies, and nobody else can change them.
- Declining a request changes nothing that anyone else can see. Backing out of one that I had
  accepted looks the same as no longer being free.
- Every change to the seats or to who is qualified is logged, and the log is never rewritten.

Time:
- A shift that's over can't be marked or accepted.

## Other rules that a user would notice
- A day shift is 06:00 to 18:00, and a night shift is the next twelve hours, by the brigade's time
  zone. That's UTC until a captain chooses one. Weeks start on Monday.
- This week and the next three can be marked, and a shift stays open until it ends.
- A mark can be changed but not cleared. "Copy last week" and "Mark the rest" fill only blanks, and
  never copy an acceptance or a refusal.
- Everyone who could fill a seat is asked at once, even if the crew would still be short. Whoever
  accepts first is counted, and anyone who is then no longer needed is told so.
- An acceptance stands until its member backs out or changes the mark, even if others become free.
  Backing out counts as declining. Someone who has declined is only asked again if they reconsider.
- If someone could take either of two seats, the one that's listed first is filled. The shift's
  details name any other skill that would help.
- The board says nothing of shifts that are over, and a truck with no seats covers nothing.
- A truck has up to 12 seats with different names, and each has 1 to 8 places.
- Someone who is removed loses their seats, and doesn't get them back if they return.
- Any captain can demote or remove another, but not themselves.
- Each day, the answers from before last week are deleted.
- A member who opts in is mailed at about 16:00, if a request is waiting for a shift in the next
  three days.
