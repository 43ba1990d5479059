# Notes

## Open questions
1. **How much may a gap give away?** The brief has the captain see which skill is missing, and no
   individual's marks. Those pull against each other: "no driver" says that no driver is available,
   and a captain who leaves just one person qualified for a seat can read off when that person is.
   We show the gaps, and limit the harm in three ways. Impossible, in a pinch, declined and not yet
   marked all look alike. Every change to the seats or the qualifications goes in a log that all
   members read. And someone who can't hide among others for a seat is told so. Should such changes
   also wait a week, or need a second person? That would stop the trick, but show wrong gaps
   meanwhile.
2. **Does "in a pinch" count toward a crew?** We say not until that member accepts a request.
3. **Is someone asked about a shift that they haven't marked?** We say no. Silence isn't an offer.
4. **Does anyone see who is in the crew?** We say no, since a name in a seat would be a mark.

## Rules that always hold
Who may do what:
- A visitor can only sign in. People join by a captain's invitation.
- A member marks their own shifts, answers their own requests, and reads the log of the truck.
- A captain is a member too. Only a captain sees the gaps, changes the truck, the qualifications and
  the brigade's settings, and invites or removes people.

Cover:
- A shift counts as covered only when every seat has a different qualified person, who is free or
  has accepted a request.
- A shift always counts as covered when such a crew exists.
- Someone who has left the brigade is never counted.

Requests:
- Nobody is asked to cover a shift that they marked impossible, or signed up for one.
- A member is asked just when they marked the shift "in a pinch", haven't replied, and would fill
  one more seat.

Privacy:
- Nobody but me sees my marks, my requests or my replies, and nobody else can change them.
- Declining a request changes nothing that anyone else can see.
- Every change to the seats or to who is qualified is logged, and the log is never rewritten.

Time:
- A shift that's over can't be marked or accepted.
