# Notes

## Open questions
1. **May a reason name a place whose cut was undone, if no surviving ledger saw the cut?** The records
   then look just as if there had been no cut. Ruling it out would mean naming hardly any place after a
   lost or restored ledger, so the place is named, and rule 14 has that exception.

## Rules that must always hold
1. **No division promises more jobs than it has.** Accepted, open and uncertain offers together
   never exceed its places, even in a run that stops early.
2. **Nobody eligible is passed over** for someone whom the division ranked lower. That includes a
   graduate whose withdrawal or release is in doubt, whichever way it turns out. This is judged when
   the offer is first saved, and not again if a later run has to send it.
3. **An acceptance that reaches the server before a withdrawal is honored,** even after the
   deadline. The one exception is someone who accepts two offers. They keep the better one
   (README.md), whichever they accepted first. Having left is no exception.
4. **Nobody loses their job by being offered a better one.** The old place is freed only once they
   have accepted the new one. This is judged by the replies as the run read them.
5. **No offer goes out unrecorded or twice,** whatever crashes or gets lost.
6. **A stuck withdrawal or release never keeps a place empty in a division that its graduate didn't
   choose,** unless the run has to stop. The offer in doubt keeps its own place.
7. **`hired` and `unplaced` are final.** Once the roster says either, no later run offers that
   graduate anything or takes their job, unless they give it up or someone changes the folder's files.
8. **No new offer is decided for a closed division,** or, once upgrades have ended, for someone whom
   today's replies show holding a job.
9. **Closing never cuts short anyone's time to reply, or undoes an acceptance.**
10. **No run sends an offer to someone who is marked as having left,** even an uncertain one whose
    withdrawal has failed. This is judged by the lists as the run read them, at its start.
11. **Marking one graduate never takes back anyone else's offer.**
12. **With the lists unchanged, no lost or restored ledger makes a run release a job for one that the
    graduate ranked lower.**
13. **A run that finds someone holding two jobs releases one, or says why not.**
14. **A new reason never names a place that was cut, or that someone else has taken.** A cut that's been
    undone only counts if this ledger saw it.

## Other rules
- The service's API is the one in SERVICE.md.
- Someone who holds an unanswered offer isn't eligible for their lower choices. If they let it go,
  they're back on those lists at their own rank, but places that went out meanwhile stay out.
- Taking the new job is what frees the old one, and a release doesn't depend on their keeping it.
  Someone who gives up the new job after a run has read the replies still loses the old job or open
  offer. The next run prints the new one as declined, with no warning.
- An uncertain offer doesn't give way to someone higher who has since become eligible, and who is
  first for the next place. That goes for the rest of a round that was cut short too, and for an
  upgrade that the graduate has since moved below their job.
- The time to reply starts when the service gets the offer, and is judged by the service's clock. If
  the service extends a deadline, the new one counts.
- Someone with an unanswered offer can also be offered a division that they prefer. Accepting that
  one withdraws the other.
- Declining an offer, letting it expire or giving up an accepted one only rules out that division.
- When a withdrawal or release goes unconfirmed, each open division among that graduate's choices in
  today's lists waits: it makes no new offers in that run, but sends its earlier uncertain ones.
  Standard error names each, and for whom it waits, unless the run stopped before planning its round.
  The run exits with 1. No division waits for someone who has left, or whose choices are empty.
- The other divisions make their round as if the waiting ones had no free places. So someone may get
  a lower choice today, and an upgrade later.
- A call that fails doesn't stop the others, unless the service's list can't be read either, or it's
  the run's tenth to time out (README.md).
- A call has timed out if its last try ran out of time while connecting, waiting for the response or
  reading the body of a 2xx. Any other status is a refusal, even a 408 or a 504. A call that may have
  arrived, and whose last try then couldn't connect, isn't counted, since the client doesn't say why.
- The lists can be edited between runs, but a division or graduate with any offer has to stay in the
  file under the same name. To take a graduate out, mark them as having left.
- Someone who has left is eligible for nothing, and a run withdraws their open and uncertain offers.
  A mark never ends an accepted job, but if they've accepted two, the worse is released, as anyone's is.
- The place of someone who has left is passed on like any other, so not while its withdrawal is
  unconfirmed, or its division is closed, over its places or waiting for someone else.
- If a mark is removed before a run has withdrawn an offer, that offer stands.
- A reason counts someone higher who has left under "had this offer" if they did, and otherwise under
  "had left", whatever their choices. Later changes to the marks don't alter it.
- Someone who has left keeps the intake from being complete while the roster's `offers` has any of
  theirs.
- An uncertain offer is sent again at each run. If the two no longer list each other, it's withdrawn
  instead, which is how to free the place of someone who can't be reached. A confirmed offer stands.
- If a division's places are cut below what it has promised, nothing is taken back. It sends no
  offers, even uncertain ones, and each run exits with 1 until it's within its places again. If it
  has uncertain offers to graduates whom it still ranks, standard error names them, lowest ranked
  first, with the two ways out: restore the places, or take someone off the ranking, which withdraws
  their offer for good. A run that stops before that division's turn doesn't mention the cut.
- For the reasons, a cut falls first on unfilled places, then on those that were free at the last run,
  then on those that replies have freed since, and last on those that this run frees. If it takes only
  some of one group, none of that group is named.
- If the service loses an offer or reverses a final status, the run stops with 1 and changes nothing
  more, though a date that the list's time has passed stays passed. To take the service's word for it,
  move ledger.json away once no call can still be on its way.
- Offers that only the service knows are adopted, so a missing or old ledger is rebuilt, without the
  lost reasons. The run lists them apart from its new offers.
- A reason fits today's choices if its division has the same number among them, and any job that it's an
  upgrade from isn't above it. So a reordering that keeps those isn't noticed.
- When two offers are compared, a division that's no longer chosen comes last. If neither is chosen, the
  later offer is the better.
- If a run can't tell whether a job is better than an unanswered offer, that offer stands, and is sent
  if it's uncertain.
- A run that stops early says so, and doesn't name those who still hold two jobs. If a second job only
  shows when its offer is sent again, the run names both and exits with 1, and the next releases one.
- An uncertain offer is reported as new by the run that confirms it, unless it's withdrawn by then.
- An offer is shown as withdrawn for a division they prefer only if a run saved the answer to that
  withdrawal, whether or not they've left. Any other is shown as just withdrawn.
- If a run is killed or can't print, the replies that it had saved aren't reported by the next one.
  `status` has them.
- A ledger that can't be read, has an impossible round, or has a reason that names a missing offer is
  left alone, and the command exits with 2 before any call.
- A date may be any RFC 3339 time, and its zone may also be written as `+0100` or `+01`. A `null` is
  refused, so to remove a date, leave it out.
- The time in every list that a run reads counts toward the dates, even one read after a failed call.
  Deadlines go by the first list alone.
- If the time in its first list passes a date, a run saves that time at once, unless the ledger lacks
  some of the service's offers. Any other time is saved with the round or at the end, so a run that's
  killed or refused before then forgets it. A lost ledger loses the time too.
- An uncertain upgrade is still sent after upgrades have ended, and accepting it frees the old job.
- Once upgrades have ended, a job counts even if its division is no longer among their choices.
- Someone who is eligible for a full division isn't final until it closes, even if it has no places.
- Lists with no divisions have nothing left to close, so that intake is complete.
- A run that starts while another is using the folder exits with 1.
