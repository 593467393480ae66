# Graduate Offer Rounds
This command issues a bank's graduate job offers. Each division ranks the graduates, and each graduate
ranks the divisions in return. You run it once a day. It reads the replies from an offer service,
withdraws the offers that have expired, and offers each free place to the next person in line, without
promising more jobs than exist. It then prints what changed, and why each new offer went out.

    offer-rounds run FOLDER       # the daily run
    offer-rounds status FOLDER    # every offer and its reason as of the last run, with no calls
    offer-rounds roster FOLDER    # where each graduate stands, as CSV, with no calls

## Try it
Each intake of graduates has a folder. You write its `lists.json`, and the program keeps its record of
the offers beside that, in `ledger.json`. This is all of [demo/intake/lists.json](demo/intake/lists.json).
The best comes first in each ranking and list of choices, and a graduate has `reply_days` to answer.

    {
      "reply_days": 7,
      "divisions": [
        {"name": "Markets", "places": 1, "ranking": ["ann", "bob", "cy"]},
        {"name": "Risk", "places": 2, "ranking": ["ann", "bob", "di", "cy"]}
      ],
      "graduates": [
        {"id": "ann", "choices": ["Markets"]},
        {"id": "bob", "choices": ["Markets", "Risk"]},
        {"id": "cy", "choices": ["Risk", "Markets"]},
        {"id": "di", "choices": ["Risk"]}
      ]
    }

Run these lines from the top of the project. They build the program as `tmp/main`, start a toy offer
service, and make two runs, between which ann declines her offer and bob accepts his.

    stet build
    python3 demo/service.py 8470 &
    sleep 1
    export OFFER_SERVICE_URL=http://127.0.0.1:8470 OFFER_SERVICE_TOKEN=demo
    tmp/main run demo/intake
    curl $OFFER_SERVICE_URL/replies -d '{"graduate":"ann","division":"Markets","status":"declined"}'
    curl $OFFER_SERVICE_URL/replies -d '{"graduate":"bob","division":"Risk","status":"accepted"}'
    tmp/main run demo/intake
    kill $!; rm demo/intake/ledger.json

The second run prints this, with a deadline a week away:

    Replies and withdrawals
      Markets, ann: declined
      Risk, bob: accepted

    New offers
      Markets, bob: open until 2027-01-14T15:00:00.000Z
        Ranked 2, and their choice 1. Takes the place freed when the offer to ann was declined.
        Of those ranked higher, 1 had this offer.
        An upgrade from Risk, whose place is freed only if they accept.

    Division  Places  Accepted  Open  Uncertain  Free  Waiting
    Markets        1         0     1          0     0        1
    Risk           2         1     1          0     0        1

## Daily use
Set `OFFER_SERVICE_URL` and `OFFER_SERVICE_TOKEN` for your own service, whose API is in
[SERVICE.md](SERVICE.md), and use one folder for each service. Each run takes three steps.

1. It reads the replies.
2. It **withdraws** each open offer that's past its deadline by the service's clock. If someone has
   accepted a better offer, it withdraws their worse ones too, and **releases** their old job.
3. It offers each free place to the highest-ranked graduate who is eligible. One run's new offers are a
   **round**, and a graduate gets at most one of them.

A graduate is **eligible** for a division if each has listed the other, it hasn't made them an offer
before, they hold no accepted, open or uncertain offer that they prefer, they haven't
[left](#when-a-graduate-leaves), and no [closing date](#winding-an-intake-down) rules them out. So someone
with a job or an offer can still get an **upgrade** to a division that they prefer. The table counts
the eligible graduates as Waiting. An offer is **uncertain** from when it's saved until the service
confirms it, and keeps its place meanwhile.

You can edit the lists between runs, but a division or graduate with any offer has to stay in the file
under the same name. [NOTES.md](NOTES.md) has the finer rules.

| Exit code | Meaning |
|-|-|
| 0 | Everything was done |
| 1 | Something was [left undone](#when-something-goes-wrong), and standard error says what. It's safe to run again |
| 2 | An argument, a setting or a file can't be used |

## When a graduate leaves
Mark them by adding `"left": true` to their entry in lists.json, and keep them in the file.

    {"id": "di", "choices": ["Risk"], "left": true}

They're now eligible for nothing, and no division waits for them. The next run withdraws their open and
uncertain offers, whatever the deadlines, and passes the places on unless the division has closed.

    Replies and withdrawals
      Risk, di: withdrawn

    New offers
      Risk, ed: open until 2027-01-15T09:00:00.000Z
        Ranked 4, and their choice 1. Takes the place freed when the offer to di was withdrawn.
        Of those ranked higher, 2 had this offer, 1 had left.

**The mark doesn't end a job that they've accepted,** even just ahead of the withdrawal. The roster shows
it, as in `di,left,Risk,,`. To free that place, ask them to decline the job on the service. Until then,
`run` and `status` have a line for each such graduate after the table, though the intake can still complete.

    di has left, but holds a job in Risk until they decline it.

Remove the mark, or set it to `false`, to put them back at their own rank, except with divisions that
have already made them an offer. An offer that no run has withdrawn yet stands, and places that went out
meanwhile stay out.

## Winding an intake down
**1. Put the dates in lists.json.** Each is optional, and is a time with its zone.

    "reply_days": 7,
    "upgrades_until": "2027-02-01T09:00:00Z",
    "divisions": [
      {"name": "Markets", "closes": "2027-03-01T10:00:00+01:00", …},
      {"name": "Risk", "closes": "2027-02-15T09:00:00Z", …}
    ],

From `upgrades_until`, nobody is eligible for another job while they hold an accepted one. From
`closes`, nobody is eligible for that division, and its free places stay empty. Neither takes anything
back: open offers keep their deadlines, uncertain ones are still sent, and withdrawals and releases go
on. A date has passed once a run has read that time or a later one from the service. So a clock that
slips back reopens nothing, but moving or removing the date does.

**2. Keep running daily,** until the last of these lines appears after the table. By then every
division has closed, and everyone is `hired` or `unplaced`, or has `left` and has nothing in `offers`.

    Upgrades have ended.
    Closed: Markets, Risk
    The intake is complete.

**3. Hand over the roster,** then or on any earlier day, with `offer-rounds roster FOLDER > roster.csv`.

    graduate,standing,job,offers,waiting_for
    ann,hired,Markets,,
    bob,provisional,Risk,,Markets 1
    cy,waiting,,,Markets 2
    di,offered,,Risk,
    ed,waiting,,,Risk 1; Markets 3
    flo,unplaced,,,

`job` is their newest accepted offer, and `offers` has the others that they hold, newest first.
`waiting_for` has each division that they're eligible for, in the order of their choices, with their
position among its eligible graduates.

| Standing | They have | Final? |
|-|-|-|
| `left` | been marked as having left, whatever else they have | While they're marked: send neither |
| `hired` | a job, no other offer, and nothing to wait for | Yes: send a contract |
| `provisional` | a job, and another offer or a division to wait for | No |
| `offered` | an offer, but no job | No |
| `waiting` | only a division to wait for | No |
| `unplaced` | none of those | Yes: send a letter of regret |

A final outcome only changes if they give up the job, or someone changes the folder's files.

## When something goes wrong
**If an offer can't be sent,** it stays uncertain, and each run sends it again. To free the place of
someone who can't be reached, take them off the ranking, or the division off their choices. The next run
then withdraws that offer for good.

**If a withdrawal or release fails,** the offer keeps its place. Unless that graduate has left, each open
division that they chose is **paused**: it makes no new offers in that run, so that it can't pass them
over. Standard error names each such division, and for whom it waits.

**If the service hangs,** each call gets up to three tries of 10 seconds. A call that fails doesn't stop
the others, unless the service's list can't be read either, or it's the run's tenth to get no response in
time. Refusals and other failures don't count toward the ten. A run that stops prints and saves what it
has, says why it stopped, and exits with 1. The next run carries on, counting from zero.

**If a division's places are cut below what it has promised,** nothing is taken back. It sends no offers,
even uncertain ones, and each run exits with 1 until it's within its places again. Standard error names
the graduates on its ranking whose offers are uncertain, lowest ranked first. You can restore the places,
or take one of them off the ranking.

### If the ledger is lost, or an old one is put back
The next run **adopts** the offers that only the service knows, without their reasons, and lists them apart
from its new offers. While there's no ledger, `status` and `roster` show no offers, and say so on standard
error. They still exit with 0, since that's also how a new intake looks. **Don't hand over such a roster:**
run first.

Accepting an offer ends any worse one that the graduate holds, even an uncertain one from an old ledger.
The **better** of two offers is normally the later, which they preferred when it was made. But offers
from different ledgers can be out of order. So their choices in today's lists decide if the two have
the same round. They also decide if some of the graduate's offers were adopted, and the others have
reasons that still fit those choices.

## Limits
### Offers and jobs
- **Fairness is judged when an offer is first saved.** If it stays uncertain, a later run sends it
  with its first reason, even if someone ranked higher has become eligible, or the ranking or the
  graduate's choices have been reordered since.
- **An offer that can't be delivered blocks that graduate's lower choices,** which may leave a place empty
  with no word on standard error.
- **A division that's paused in its last run before closing** keeps its free places empty for good.
- **An old job is released on the replies as the run read them.** Someone who gives up their new job
  between that reading and the release ends with neither, and the roster can say `hired` until the next run.
- **A call that arrives a whole run late can end a job that the roster called `hired`.** That takes a
  release that times out, a graduate who then gives up their new job, and a next run that finds the old
  one still accepted. With daily runs, the release would have to be a day late.

### The lists and the roster
- **A run reads the marks once, at its start.** One that's added during a run counts from the next.
- **One run with a mistaken mark costs that graduate their unanswered offers for good.**
- **A job keeps its place after its graduate has left,** so whoever is next in line may end up `unplaced`.
- **If you take someone's job out of their choices, any division that's still there counts as an upgrade,**
  which they can get ahead of someone with no job.
- **A cut in places takes nothing back, so an intake can be complete with more hires than places.** `run`
  then exits with 1, but `status` only shows a negative Free, and `roster` gives no warning.
- **The roster prints ids such as `=1+1` and `007` as they are,** and a spreadsheet may take them for a
  formula and a number.

### The service
- **A list that takes over 10 seconds to arrive stops every run,** even if it's arriving steadily. The list
  only grows, and is held in memory. There's no other limit on its size.
- **A service that asks for a wait on every write can hold the folder for hours,** since refusals don't
  count toward the ten, and a run has no time limit of its own.
- **A rate limit can spread one round over several days,** since a run stops once the list is refused too.
- **If the same ten calls hang at every run, the service needs mending.** Each run makes its calls in
  the same order and stops at the tenth, so nothing after them is ever tried.
- **A clock that jumps ahead expires offers and passes dates for good.** If the service's did, mend it, and
  then either remove `latest_time` from ledger.json or move the dates. That reopens the divisions, but
  not the offers that were withdrawn.

### Lost ledgers and reasons
- **After a lost or restored ledger, a run can't always tell which of two jobs to keep.** That happens
  when the later offer is the lower choice today, and the reasons that are left don't show whether the
  offers were out of order or the choices have changed. Each run then releases neither, names the
  graduate and both divisions on standard error, and exits with 1. Ask them to decline one on the service.
- **After a cut in places, or a lost or restored ledger, a reason can't always tell whose place an offer
  takes.** It then says "Takes an unfilled place."
- **In two cases, a reason can name the wrong place.** If a cut is undone and no surviving ledger saw it,
  the place counts as never having been cut. And if two ledgers each decided the same offer, because one
  was lost or put back, a later reason can name a place that the other ledger passed on.

## What's proved
These hold for any one run, going by the lists, the ledger and the service's responses as it read them.
`stet prove --list-claims` gives the exact claims.

- **Places.** An offer is only sent once the saved ledger holds a place for it, and the division's
  accepted, open and uncertain offers there are within its places.
- **Fairness.** A round gives offers only to eligible graduates, at most one each. It passes over nobody
  eligible, whether or not a failed withdrawal or release really took effect. Outside the paused
  divisions, it leaves no place empty that someone is eligible for.
- **Acceptances.** An acceptance that the service reports for an offer that holds a place is recorded,
  however late, unless the run refuses the service's list. A saved one never turns into a withdrawal.
- **Taking offers back.** An offer is only withdrawn if it's unanswered, and it has expired, its graduate
  has left or accepted a better one, or it's uncertain and the two no longer list each other. A job is
  only released once they've accepted a better one. That can only be a lower choice today if the
  ledger's reasons show that it was offered as the better.
- **Leaving and closing.** No offer is sent to someone who has left. A round has no offer from a closed
  division, or, once upgrades have ended, to anyone with a job.
- **A run with no problem** has had each withdrawal, release and new offer confirmed, and leaves nobody
  with two jobs.
- **The roster.** A standing is `left` exactly when the graduate is marked. Anyone else's is final exactly
  when they're eligible for nothing and hold no offer apart from one job. While the lists and their own
  offers are unchanged, the rules then offer them nothing and take nothing back. The intake is complete
  exactly when every division has closed, and nobody holds an offer apart from one job.
- **`status` and `roster`** make no calls and save nothing.

The proofs rest on the promises in SERVICE.md, and some of those are checked on every call. A run refuses
a list that has an offer twice, lacks a confirmed one or reverses a final status. An answer about another
offer, a withdrawal that leaves its offer open or a release that leaves it accepted counts as a failed call.

## What's only tested
- The proofs let a run stop early if it reports a problem. So it's only tested that a run makes every
  call that it should, and that it stops at the tenth with no response.
- A run that's killed, or fails before its last save, may not have saved an acceptance that it read. That
  the next run recovers it is only tested.
- The proofs use the code's own definitions of the better offer, of holding an offer or a job, of having
  closed, and of listing each other, so those are only tested.
- So are reading the files, the requests and responses on the wire, the exit codes and all that's printed.
  That includes each offer's reason, and whether a final standing is `hired` or `unplaced`.
- Whatever takes more than one run is only tested. That covers recovering from crashes, power cuts, disk
  errors, lost or late calls and overlapping runs, keeping dates passed and outcomes final, and not
  trading a job for a worse one after a lost or restored ledger. The tests compare whole seasons with a
  plain model, against a fake service that checks each call as it arrives.
- Size is tested with 10,000 graduates, 20 divisions and 2,000 places, where a run takes a second or two
  against a local service. With 10,000 places, a run with slightly too many takes about as long as one
  with too few.

## Changing the program
A change has to pass `.ci/run`. The code is in src/, and the place to start is `run` in daily.stet.

| Files | What they hold |
|-|-|
| main, folder, service | The commands, the folder's files and the service's client |
| lists, ledger, candidates | The lists, the record of offers, and what those say of one graduate |
| daily, daily_steps, daily_calls, daily_spec | The daily run, its steps, its calls, and the terms of its claims |
| rounds, endings, preference | Who gets an offer, which offers end, and which of two is the better |
| reasons, vacancies | Why an offer went out, and whose place it takes |
| report, roster, complaints | What's printed |
| scenes/ | Tests of the whole program, with a file for each subject, and what they share in scenes/helpers/ |
| model.tests, fake_service.tests | The model and the fake service. Like the spec functions, they must never be merged with the code that they check |
