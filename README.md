# Graduate Offer Rounds
A command that issues a bank's graduate job offers from ranked lists. Run daily, it reads the replies
from an offer service, withdraws expired offers, and passes free places down the waiting lists. It
prints what changed, why each new offer went out, and how each division's places stand.

    offer-rounds run FOLDER       # the daily run
    offer-rounds status FOLDER    # every offer and its reason as of the last run, with no calls

You write `FOLDER/lists.json`, as in [demo/intake/lists.json](demo/intake/lists.json), with the best
first in each ranking and list of choices. The program keeps `FOLDER/ledger.json`. Use one folder for
each service, and set `OFFER_SERVICE_URL` and `OFFER_SERVICE_TOKEN`. [SERVICE.md](SERVICE.md) has the
service's API, and [NOTES.md](NOTES.md) the finer rules.

A graduate is **eligible** for a division if each has listed the other, it hasn't made them an offer
before, and they hold no accepted, open or uncertain offer that they prefer. An offer is
**uncertain** from when it's saved until the service confirms it, and keeps its place meanwhile.

| Exit code | Meaning |
|-|-|
| 0 | Everything was done |
| 1 | Something was left undone, and standard error says what. It's safe to run again |
| 2 | An argument, a setting or a file can't be used |

## Try it
    stet build                    # writes the program to tmp/main
    python3 demo/service.py 8470 &
    sleep 1
    export OFFER_SERVICE_URL=http://127.0.0.1:8470 OFFER_SERVICE_TOKEN=demo
    tmp/main run demo/intake
    curl $OFFER_SERVICE_URL/replies -d '{"graduate":"ann","division":"Markets","status":"declined"}'
    curl $OFFER_SERVICE_URL/replies -d '{"graduate":"bob","division":"Risk","status":"accepted"}'
    tmp/main run demo/intake
    kill $!; rm demo/intake/ledger.json

The second run prints this, with a deadline a week away:

    Replies and withdrawals
      Markets, ann: declined
      Risk, bob: accepted

    New offers
      Markets, bob: open until 2027-01-14T15:00:00.000Z
        Ranked 2, and their choice 1. Takes the place freed when the offer to ann was declined.
        Of those ranked higher, 1 had this offer.
        An upgrade from Risk, whose place is freed only if they accept.

    Division  Places  Accepted  Open  Uncertain  Free  Waiting
    Markets        1         0     1          0     0        1
    Risk           2         1     1          0     0        1

## Two limits
- **Fairness is judged when an offer is first saved.** If it stays uncertain, a later run sends it
  with its first reason, even if someone ranked higher has become eligible or the ranking has been
  reordered since.
- **An old job is released on the replies as the run read them.** Someone who gives up their new job
  between that reading and the release ends with neither.

NOTES.md has an open question on each.

## What's proved
These are about the ledger and the lists as they were read. That the ledger matches the world rests
on the promises in SERVICE.md.
- An offer is only sent if the saved ledger holds a place for it, and the division's accepted, open
  and uncertain offers there are within its places.
- A planned round gives offers only to eligible graduates, at most one each, and passes over nobody
  eligible. It changes no earlier offer, and leaves no place empty that someone is eligible for.
- When the service reports an acceptance of an offer that holds a place, it's recorded, however late.
  A recorded acceptance never turns into a withdrawal.
- A withdrawal is never sent for an offer that's recorded as accepted. One is sent for an open offer
  before its deadline, or an accepted place is released, only if the graduate has accepted a later
  offer.

## What's only tested
- Reading the lists, the ledger and the service's responses, and all that's printed.
- That the run saves just the round that was planned, and does send, withdraw and release what's due.
- Recovery from crashes, power cuts, disk errors, lost or late calls and overlapping runs, against a
  fake service that checks each offer, withdrawal and release as it arrives.
- Size: 10,000 graduates, 20 divisions and 2,000 places, where a run takes under a second against a
  local service.
