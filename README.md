# Graduate Offer Rounds
A command that issues a bank's graduate job offers from ranked lists. Run daily, it reads the replies
from an offer service, withdraws expired offers, and passes free places down the waiting lists. It
prints what changed, why each new offer went out, and how each division's places stand.

    offer-rounds run FOLDER       # the daily run
    offer-rounds status FOLDER    # every offer and its reason as of the last run, with no calls
    offer-rounds roster FOLDER    # where each graduate stands, as CSV, with no calls

You write `FOLDER/lists.json`, as in [demo/intake/lists.json](demo/intake/lists.json), with the best
first in each ranking and list of choices. The program keeps `FOLDER/ledger.json`. Use one folder for
each service, and set `OFFER_SERVICE_URL` and `OFFER_SERVICE_TOKEN`. [SERVICE.md](SERVICE.md) has the
service's API, and [NOTES.md](NOTES.md) the finer rules.

A graduate is **eligible** for a division if each has listed the other, it hasn't made them an offer
before, they hold no accepted, open or uncertain offer that they prefer, they haven't
[left](#when-a-graduate-leaves), and no [closing date](#winding-an-intake-down) rules them out. An offer
is **uncertain** from when it's saved until the service confirms it, and keeps its place meanwhile.

| Exit code | Meaning |
|-|-|
| 0 | Everything was done |
| 1 | Something was left undone, and standard error says what. It's safe to run again |
| 2 | An argument, a setting or a file can't be used |

Each call gets up to three tries of 10 seconds. Once ten of a run's withdrawals, releases and offers
have ended for lack of a response in time, in a row or not, the run makes no more calls. It prints
and saves what it has, says why it stopped, and exits with 1. The next run carries on, counting from
zero. Refusals and other failures don't count. There's no other limit on a run's time, or on the size
of the service's list, which is held in memory.

## Try it
    stet build                    # writes the program to tmp/main
    python3 demo/service.py 8470 &
    sleep 1
    export OFFER_SERVICE_URL=http://127.0.0.1:8470 OFFER_SERVICE_TOKEN=demo
    tmp/main run demo/intake
    curl $OFFER_SERVICE_URL/replies -d '{"graduate":"ann","division":"Markets","status":"declined"}'
    curl $OFFER_SERVICE_URL/replies -d '{"graduate":"bob","division":"Risk","status":"accepted"}'
    tmp/main run demo/intake
    kill $!; rm demo/intake/ledger.json

The second run prints this, with a deadline a week away:

    Replies and withdrawals
      Markets, ann: declined
      Risk, bob: accepted

    New offers
      Markets, bob: open until 2027-01-14T15:00:00.000Z
        Ranked 2, and their choice 1. Takes the place freed when the offer to ann was declined.
        Of those ranked higher, 1 had this offer.
        An upgrade from Risk, whose place is freed only if they accept.

    Division  Places  Accepted  Open  Uncertain  Free  Waiting
    Markets        1         0     1          0     0        1
    Risk           2         1     1          0     0        1

## If the ledger is lost, or an old one is put back
The next run adopts the offers that only the service knows, without their reasons. While there's no
ledger, `status` and `roster` show no offers, and say so on standard error. They still exit with 0, since
that's also how a new intake looks. **Don't hand over such a roster:** run first.

Accepting an offer ends any worse one that the graduate holds, even an uncertain one from an old ledger.
The **better** of two offers is normally the later, which they preferred when it was made. But offers
from different ledgers can be out of order. So their choices in today's lists decide if the two have
the same round. They also decide if some of the graduate's offers were adopted, and the others have
reasons that still fit those choices.

## When a graduate leaves
Add `"left": true` to their entry in lists.json, and keep them in the file.

    {"id": "di", "choices": ["Risk"], "left": true}

They're now eligible for nothing, and no division waits for them. The next run withdraws their open and
uncertain offers, whatever the deadlines, and passes the places on unless the division has closed.

    Replies and withdrawals
      Risk, di: withdrawn

    New offers
      Risk, ed: open until 2027-01-15T09:00:00.000Z
        Ranked 4, and their choice 1. Takes the place freed when the offer to di was withdrawn.
        Of those ranked higher, 2 had this offer, 1 had left.

**The mark doesn't end a job that they've accepted,** even just ahead of the withdrawal. The roster shows
it, as in `di,left,Risk,,`. To free that place, ask them to decline the job on the service. Until then,
`run` and `status` have a line for each such graduate after the table, though the intake can still complete.

    di has left, but holds a job in Risk until they decline it.

Remove the mark, or set it to `false`, to put them back at their own rank, except with divisions that
have already made them an offer. Places that went out meanwhile stay out.

## Winding an intake down
**1. Put the dates in lists.json.** Each is optional, and is a time with its zone.

    "reply_days": 7,
    "upgrades_until": "2027-02-01T09:00:00Z",
    "divisions": [
      {"name": "Markets", "closes": "2027-03-01T10:00:00+01:00", …},
      {"name": "Risk", "closes": "2027-02-15T09:00:00Z", …}
    ],

From `upgrades_until`, nobody is eligible for another job while they hold an accepted one. From
`closes`, nobody is eligible for that division, and its free places stay empty. Neither takes anything
back: open offers keep their deadlines, uncertain ones are still sent, and withdrawals and releases go
on. A date has passed once a run has read that time or a later one from the service. So a clock that
slips back reopens nothing, but moving or removing the date does.

**2. Keep running daily,** until the last of these lines appears after the table. By then every
division has closed, and everyone is `hired` or `unplaced`, or has `left` and has nothing in `offers`.

    Upgrades have ended.
    Closed: Markets, Risk
    The intake is complete.

**3. Hand over the roster,** then or on any earlier day, with `offer-rounds roster FOLDER > roster.csv`.

    graduate,standing,job,offers,waiting_for
    ann,hired,Markets,,
    bob,provisional,Risk,,Markets 1
    cy,waiting,,,Markets 2
    di,offered,,Risk,
    ed,waiting,,,Risk 1; Markets 3
    flo,unplaced,,,

`job` is their newest accepted offer, and `offers` has the others that they hold, newest first.
`waiting_for` has each division that they're eligible for, in the order of their choices, with their
position among its eligible graduates.

| Standing | They have | Final? |
|-|-|-|
| `left` | been marked as having left, whatever else they have | While they're marked: send neither |
| `hired` | a job, no other offer, and nothing to wait for | Yes: send a contract |
| `provisional` | a job, and another offer or a division to wait for | No |
| `offered` | an offer, but no job | No |
| `waiting` | only a division to wait for | No |
| `unplaced` | none of those | Yes: send a letter of regret |

A final outcome only changes if they give up the job, or someone changes the folder's files.

## Limits
- **Fairness is judged when an offer is first saved.** If it stays uncertain, a later run sends it
  with its first reason, even if someone ranked higher has become eligible, or the ranking or the
  graduate's choices have been reordered since.
- **An old job is released on the replies as the run read them.** Someone who gives up their new job
  between that reading and the release ends with neither.
- **After a lost or restored ledger, a run can't always tell which of two jobs to keep.** That happens
  when the later offer is the lower choice today, and the reasons that are left don't show whether the
  offers were out of order or the choices have changed. Each run then releases neither, names the
  graduate and both divisions on standard error, and exits with 1. Ask them to decline one on the service.
- **After a cut in places, or a lost or restored ledger, a reason can't always tell whose place an offer
  takes.** It then says "Takes an unfilled place." If a cut is undone before any run has recorded it, or
  after that run's ledger was lost, the place counts as never having been cut.
- **A call that arrives a whole run late can end a job that the roster called `hired`.** That takes a
  release that times out, a graduate who then gives up their new job, and a next run that finds the old
  one still accepted. With daily runs, the release would have to be a day late.
- **A run reads the marks once, at its start.** One that's added during a run counts from the next.
- **If the same ten calls hang at every run, the service needs mending.** Each run makes its calls in
  the same order and stops at the tenth, so nothing after them is ever tried.
- **A clock that jumps ahead passes dates for good.** If the service's did, mend it, and then either
  remove `latest_time` from ledger.json or move the dates.

## What's proved
Here, **today's replies** are the saved ledger, brought up to date with the list that the run read
from the service and with the answer to each withdrawal and release so far. A **round** is one run's new
offers, and a **release** frees someone's old job once they've accepted another.

**Places**
- An offer is only sent if the saved ledger holds a place for it, and the division's accepted, open
  and uncertain offers there are within its places.

**Fairness**
- A round is planned from the folder's lists and today's replies. By then an offer is only open past
  its deadline if its withdrawal has failed in this run.
- If a graduate's withdrawal or release fails, and they haven't left, each open division that they
  chose **waits**: it has no offer in this round. No other division waits.
- A round gives offers only to eligible graduates, at most one each, and changes no earlier offer.
- It passes over nobody eligible, whether or not a failed withdrawal or release really took effect.
- Outside the waiting divisions, it leaves no place empty that someone is eligible for.
- The round is saved as planned before anything is sent. Only saved, uncertain offers are sent, and
  only if the division and the graduate still list each other.
- A run that finishes with no problem has had each of its withdrawals, releases and new offers
  confirmed by the service.

**Acceptances**
- When the service reports an acceptance of an offer that holds a place, it's recorded, however late,
  unless the run [refuses the service's list](#whats-checked-as-it-runs).
- No run turns a saved acceptance into a withdrawal.
- A withdrawal is never sent for an offer that's accepted in today's replies. One is sent for an open
  offer before its deadline only if the graduate has left, or those replies show that they've accepted
  a better offer. An accepted place is released only in that second case. Deadlines are compared with
  the time in the service's list.
- A job is only released for one that the graduate ranks lower today if the ledger's own reasons show
  that it was offered as the better of the two.
- A run that finishes with no problem leaves nobody with two jobs.
- The answer to each withdrawal, release and new offer is in the ledger that the run saves at its
  end, even after an outage. If a withdrawal finds an acceptance, only a release can replace it.
  Apart from the planned round and what the service said, no offer is added, changed or dropped.

**Leaving**
- No offer, new or uncertain, is sent to someone who has left, and no round gives them one.
- By the time that a round is planned, they only have an open or uncertain offer if its withdrawal has
  failed in this run.
- Anyone else's offer is only withdrawn if it has expired, they've accepted a better one, or it's
  uncertain and the two no longer list each other. So another graduate's mark is never the cause.
- A graduate's standing is `left` exactly when they're marked.

**Closing**
- A round is planned, and the ledger saved, with the latest of the saved time and the times that the
  run has read from the service.
- A round has no offer from a closed division, or, once upgrades have ended, to anyone who holds a job
  in today's replies. All that's said of acceptances above holds whatever the dates.
- A graduate's standing is final exactly when they haven't left, are eligible for nothing, and hold no
  offer apart from one job. It's then `hired` if they have a job, and `unplaced` if not, but which of
  those two they get is only tested.
- It stays final while the lists and their own offers are unchanged, whatever time passes and whatever
  others do. No round offers them anything, and the rules for withdrawals and releases pick no offer
  of theirs.
- The intake is complete exactly when every division has closed, and no graduate, even one who has
  left, holds an offer apart from one job.
- `status` and `roster` make no calls and save nothing.

### Where the proofs stop
- They're about one run, and the lists, ledger and responses as they were read. That those match the
  world rests on the promises in SERVICE.md, and has the limits above.
- They allow a run to stop early, as long as it reports a problem. That it goes on to plan and send its
  round when it should, with or without failed calls, is only tested.
- A run doesn't make its last save if it's killed, can't print or save, finds that the service has
  contradicted itself, or finds an offer for a name that lists.json lacks. So an acceptance that it read
  may not be in ledger.json yet. That the next run recovers it is only tested, as is that a run reads
  back what the last one saved.
- That an outcome stays final is proved of the rules that a run follows. That it stays so through
  whole runs, one after another, is only tested.
- Which of two offers is the better is the code's own definition, so beyond the limit on releases
  above, it's only tested.
- The proofs on eligibility use the code's own definitions of holding an offer or a job, of having
  closed, and of listing each other, so those are only tested. The proof that a round respects the
  dates has its own wording for jobs and closing.

## What's checked as it runs
The run refuses a list that has an offer twice, lacks a confirmed one or reverses a final status. An
answer about another offer, a withdrawal that leaves its offer open or a release that leaves it
accepted counts as a failed call.

## What's only tested
- Reading the lists and the ledger, the requests and responses on the wire, exit codes, and all that's
  printed, including each offer's reason, which offers are new, and why one was withdrawn. That
  also goes for the closing lines, and the roster's columns, positions and every standing but `left`.
- That a passed date is saved even by a run that's then killed, or refuses the service's list.
- That the run releases every place and withdraws every unexpired offer that it should (apart from
  those of someone who has left), and sends earlier runs' uncertain offers again.
- Which calls count as having had no response in time, and that a run stops at the tenth.
- Whole seasons, with each run compared with a plain model. The lists are edited between runs, people
  give up jobs, calls of each kind are refused, runs are killed, the ledger is lost, closing dates
  come and go, graduates leave and come back, and the service's clock slips back.
- That with the lists unchanged, no lost or restored ledger costs anyone an offer for a worse job.
- That no reason names a place that was cut or has been taken.
- Recovery from crashes, power cuts, disk errors, lost or late calls and overlapping runs, against a
  fake service that checks each offer, withdrawal and release as it arrives.
- Size: 10,000 graduates, 20 divisions and 2,000 places, where a run takes a second or two against a
  local service, even when a third of them leave at once. With 10,000 places, a run with slightly too
  many takes about as long as one with too few.
