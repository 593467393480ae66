# Notes

## Open questions
1. **What is the offer service's API?** The spec names none, so SERVICE.md defines one. If the
   bank's differs, src/service.stet has to change, and the service must still keep the promises
   that SERVICE.md lists.
2. **Is someone eligible while they hold an unanswered offer that they prefer?** We say no, or the
   best few graduates would tie up a place in every division. If they then let that offer go, they
   are back on their other lists at their own rank, but places that went out meanwhile stay out.
3. **What if someone accepts two offers?** They keep the later offer, which is the one they
   preferred when it was made, whichever they accepted first. This is the only way in which the
   program ever ends an acceptance.

## Rules that must always hold
1. **No division promises more jobs than it has.** Accepted, open and uncertain offers together
   never exceed its places.
2. **Nobody eligible is passed over** for someone whom the division ranked lower.
3. **An acceptance that reaches the server before a withdrawal is honored,** even after the
   deadline.
4. **Nobody loses their job by being offered a better one.** The old place is freed only once they
   have accepted the new one.
5. **No offer goes out unrecorded or twice,** whatever crashes or gets lost.
