# Notes

## Rules that must always hold
1. **No division promises more jobs than it has.** Accepted, open and uncertain offers together
   never exceed its places, even in a run that stops early.
2. **Nobody eligible is passed over** for someone whom the division ranked lower. That includes a
   graduate whose withdrawal or release is in doubt, whichever way it turns out. This is judged when
   the offer is first saved, and not again if a later run has to send it.
3. **An acceptance that reaches the server before a withdrawal is honored,** even after the deadline,
   or from someone who has left. The one exception is someone who accepts two offers. They keep the
   better one (README.md), whichever they accepted first.
4. **Nobody loses their job by being offered a better one.** The old place is freed only once they
   have accepted the new one. This is judged by the replies as the run read them.
5. **No offer goes out unrecorded or twice,** whatever crashes or gets lost.
6. **A stuck withdrawal or release never keeps a place empty in a division that its graduate didn't
   choose,** unless the run has to stop. The offer in doubt keeps its own place.
7. **`hired` and `unplaced` are final.** Once the roster says either, no later run offers that
   graduate anything or takes their job, unless they give it up or someone changes the folder's files.
8. **No new offer is decided for a closed division,** or, once upgrades have ended, for someone whom
   today's replies show holding a job, even one that's no longer among their choices.
9. **Closing never cuts short anyone's time to reply, or undoes an acceptance.**
10. **No run sends an offer to someone who is marked as having left,** even an uncertain one whose
    withdrawal has failed. This is judged by the lists as the run read them, at its start.
11. **Marking one graduate never takes back anyone else's offer.**
12. **With the lists unchanged, no lost or restored ledger makes a run release a job for one that the
    graduate ranked lower.**
13. **A run that finds someone holding two jobs releases one, or says why not.**
14. **A new reason never names a place that was cut, or that someone else has taken.** This has two
    limits. A cut that's been undone only counts if this ledger saw it. And if two ledgers each decided
    the same offer, because one was lost or put back, a later reason can name a place that the other
    ledger passed on.

## Other rules
### Offers and replies
- The time to reply starts when the service gets the offer. If the service extends a deadline, the new
  one counts.
- Someone who lets an offer go is back on their lower choices' lists at their own rank, but places that
  went out meanwhile stay out.
- Someone who gives up a new job after a run has read the replies still loses any worse offer. The next
  run prints the new one as declined, with no warning.
- Only an uncertain offer is withdrawn because the two no longer list each other. A confirmed one stands.

### Failures
- A paused division still sends its earlier uncertain offers. The others make their round as if it had
  no free places, so someone may get a lower choice today, and an upgrade later.
- A call has timed out if its last try ran out of time while connecting, waiting for the response or
  reading the body of a 2xx. Any other status is a refusal, even a 408 or a 504. A call that may have
  arrived, and whose last try then couldn't connect, isn't counted, since the client doesn't say why.
- A run that stops early says so, and leaves out what it hadn't reached: the paused divisions if it
  stopped before planning, a cut if it stopped before that division's turn, and anyone with two jobs.
- If the service loses an offer or reverses a final status, the run stops with 1 and changes nothing
  more. To take the service's word for it, move ledger.json away once no call can still be on its way.
- If a run is killed or can't print, the replies that it had saved aren't reported by the next one.
  `status` has them.
- A ledger that can't be read, has an impossible round, or has a reason that names a missing offer is
  left alone, and the command exits with 2 before any call.
- A run that starts while another is using the folder exits with 1.

### Which offer is the better
- A reason fits today's choices if its division has the same number among them, and any job that it's an
  upgrade from isn't above it. So a reordering that keeps those isn't noticed.
- A division that's no longer chosen comes last. If neither is chosen, the later offer is the better.
- If a run can't tell whether a job is better than an unanswered offer, that offer stands, and is sent
  if it's uncertain.
- If a second job only shows when its offer is sent again, the run names both and exits with 1, and the
  next releases one.

### What's printed
- An uncertain offer is reported as new by the run that confirms it, unless it's withdrawn by then.
- An offer is shown as withdrawn for a division they prefer only if a run saved the answer to that
  withdrawal, whether or not they've left. Any other is shown as just withdrawn.
- A reason counts someone higher who has left under "had this offer" if they did, and otherwise under
  "had left", whatever their choices. Later changes to the marks don't alter it.
- For the reasons, a cut falls first on unfilled places, then on those that were free at the last run,
  then on those that replies have freed since, and last on those that this run frees. If it takes only
  some of one group, none of that group is named.

### Dates
- A date may be any RFC 3339 time, and its zone may also be written as `+0100` or `+01`. A `null` is
  refused, so to remove a date, leave it out.
- The time in every list that a run reads counts toward the dates, even one read after a failed call.
  Deadlines go by the first list alone.
- If the time in its first list passes a date, a run saves that time at once, even if it then refuses
  the list, unless the ledger lacks some of the service's offers. Any other time is saved with the round
  or at the end, so a run that's killed or refused before then forgets it. A lost ledger loses the time too.
- Someone who is eligible for a full division isn't final until it closes, even if it has no places.
- Lists with no divisions have nothing left to close, so that intake is complete.
