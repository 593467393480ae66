# Notes

## Open questions
1. **What is the offer service's API?** The spec names none, so SERVICE.md defines one. If the
   bank's differs, src/service.stet has to change, and the service must still keep the promises
   that SERVICE.md lists.
2. **Is someone eligible while they hold an unanswered offer that they prefer?** We say no, or the
   best few graduates would tie up a place in every division. If they then let that offer go, they
   are back on their other lists at their own rank, but places that went out meanwhile stay out.
3. **What if someone accepts two offers?** They keep the later offer, which is the one they
   preferred when it was made, whichever they accepted first. This is the only way in which the
   program ever ends an acceptance, and the one exception to rule 3.
4. **Can the service make a release depend on the new job?** Today it can't, so rule 4 has a gap.
   Say that ann has accepted Risk and then Markets, and gives up Markets after a run has read the
   replies but before its release of Risk arrives. She ends with no job, and Risk won't offer her
   one again. The next run prints her Markets offer as declined, with no warning. An open offer
   that's withdrawn for a later acceptance can be lost in the same way. Reading the replies again
   would only shorten the gap. To close it, a release or an early withdrawal would have to name the
   later offer, and do nothing unless that's still accepted.
5. **Should an uncertain offer give way to someone higher who has since become eligible?** We say
   no. Say that Risk's offer to bob is refused by the service, and by the next run ann, whom Risk
   ranks higher, has declined Markets. Bob's offer still goes out, with the reason that it was saved
   with, and ann is first for Risk's next place. It may still arrive, so its place could only be
   freed by a withdrawal. That's final, and would rule bob out of Risk for an offer he never saw.
   The same goes for the rest of a round that an outage cut short, and for an upgrade that the
   graduate has since moved below their job. Offers that were never tried could be dropped and
   planned again, but someone could then lose a place while those below them kept theirs.
6. **Should a cut in places withdraw uncertain offers?** We say no, since a withdrawal is final and
   the cut may be a typing mistake. But uncertain offers never expire, so waiting may not help. If
   Risk has three and is cut to two places, none is ever sent, and the three graduates get no offer
   from their lower choices either. Each run exits with 1 until a recruiter restores the place or
   takes one of them off Risk's ranking. The alternative is to withdraw the lowest ranked.
7. **Should one withdrawal or release that keeps failing stop every division's new offers?** We say
   yes, since that graduate might otherwise be passed over. If the offer was delivered, no edit to
   the lists gets around it. The alternative is to hold up only the divisions that they chose.
8. **Should a run have limits on its time and memory?** It has none. If the service answers reads
   but hangs on writes, each call takes up to 30 seconds, or up to 17 hours for 2,000 offers.
   The folder stays locked meanwhile, and the replies that the run goes by grow old. The service's
   list is held in memory, however much it sends. A limit could stop a large but healthy intake.

## Rules that must always hold
1. **No division promises more jobs than it has.** Accepted, open and uncertain offers together
   never exceed its places.
2. **Nobody eligible is passed over** for someone whom the division ranked lower. This is judged
   when the offer is first saved, and not again if a later run has to send it (question 5).
3. **An acceptance that reaches the server before a withdrawal is honored,** even after the
   deadline.
4. **Nobody loses their job by being offered a better one.** The old place is freed only once they
   have accepted the new one. This is judged by the replies as the run read them (question 4).
5. **No offer goes out unrecorded or twice,** whatever crashes or gets lost.

## Other rules
- The time to reply starts when the service gets the offer, and is judged by the service's clock. If
  the service extends a deadline, the new one counts.
- Someone with an unanswered offer can also be offered a division that they prefer. Accepting that
  one withdraws the other.
- Declining an offer, letting it expire or giving up an accepted one only rules out that division.
- No new offers are made in a run where a withdrawal or a release goes unconfirmed.
- A call that fails doesn't stop the others, unless the service's list can't be read either.
- The lists can be edited between runs, but a division or graduate with any offer has to stay in the
  file under the same name. To take a graduate out, empty their choices.
- An uncertain offer is sent again at each run. If the two no longer list each other, it's withdrawn
  instead, which is how to free the place of someone who can't be reached. A confirmed offer stands.
- If a division's places are cut below what it has promised, nothing is taken back. It sends no
  offers, even uncertain ones, and each run exits with 1 until it's within its places again
  (question 6).
- If the service loses an offer or reverses a final status, the run stops with 1 and changes nothing
  more. To take the service's word for it, move ledger.json away once no call can still be on its way.
- Offers that only the service knows are adopted, so a missing or old ledger is rebuilt, without the
  lost reasons. The run lists them apart from its new offers.
- An uncertain offer is reported as new by the run that confirms it, unless it's withdrawn by then.
- An offer is shown as withdrawn for a division they prefer only if a run saved the answer to that
  withdrawal. Any other is shown as just withdrawn.
- If a run is killed or can't print, the replies that it had saved aren't reported by the next one.
  `status` has them.
- A ledger that can't be read, has an impossible round, or has a reason that names a missing offer is
  left alone, and the command exits with 2 before any call.
- A run that starts while another is using the folder exits with 1.
