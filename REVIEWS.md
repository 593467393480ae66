# Reviews

## 2027-01-07, at 4d5b0f0
Two bugs, neither of which changes who gets an offer. Outside the gaps below, nothing broke SPEC.md's
three rules.

### What was tried
All of it used the built program, against a separate fake of SERVICE.md over HTTP.
- 200 random seasons of 24 runs, with refusals, lost responses, kills, last-moment acceptances, jobs
  given up, marks and closing dates. Places, fairness, releases and final standings held after each run.
- Dates from year 1 to 9999, zones, fractions and a leap second; odd and long names; and a service
  address with a path or a query.
- Files that were cut short, doubled, edited during a run or reached through a link; two runs at once;
  and a full disk on standard output.
- Redirects, 429s, 5xxs, garbled responses and hangs; and intakes of up to 10,020 places.

### Bugs
**1. A run takes minutes when a large intake has slightly more places than graduates.**
- Input: 20 divisions of 500 places, and 9,999 graduates with ids of about 25 characters. Each division
  ranks everyone, and everyone chooses all 20, in random orders. `reply_days` is 7. Run three times,
  8 days apart, with no replies.
- Right: seconds. With 10,000 graduates, short ids and 450 places each, a first run takes 6 s, of which
  5 s is sending. The slow intake has five times the places that README.md gives as tested, but no limit
  rules it out.
- Seen: 72 s, 98 s and 141 s, each with exit code 0.
- It shows within README.md's size too, where "a run takes a second or two". Give 20 divisions 100
  places each, and have each rank first those who chose it last. With 2,001 graduates, a first run takes
  1.3 s. With 1,999, it takes 21 s.

**2. After a cut in places or a lost ledger, a reason can name the wrong person's place.**
- Input: Risk has 2 places and ranks ann, bob, cy and di, who all choose it. `reply_days` is 7. A run
  makes offers to ann and bob. Bob declines, and the places are cut to 1, so the next day's run sends
  nothing. A week later, a run withdraws ann's expired offer and makes one to cy.
- Right: "Takes the place freed when the offer to ann was withdrawn." SPEC.md has the output show why
  each offer went out, and bob's decline left no place free.
- Seen: "Risk, ann: withdrawn", and then for cy, "Takes the place freed when the offer to bob was
  declined." That reason is saved, and `status` repeats it.
- Without the cut: cy gets bob's place and accepts, and ledger.json is lost and rebuilt. When ann's offer
  expires, di is said to take bob's place, which cy has.

### Gaps for the owner to decide
README.md or NOTES.md allows each of these. Each was seen, and could hurt someone.
1. **A leaver's accepted job keeps its place, with no warning.** Ann accepts Risk's one place, and is
   marked as having left. Once Risk closes, the run exits with 0, counts the place as accepted and says
   "The intake is complete." Bob, who was next, is `unplaced`. This is NOTES.md's open question.
2. **Giving up a new job during a run costs both jobs.** Bob declines Markets just before Risk is
   released. The run exits with 0, and until the next one the roster has `bob,hired,Markets,,`.
3. **One run with a mistaken mark costs an offer for good.** With the mark removed, ann, ranked first, is
   `unplaced`, and when the place comes free again it goes to cy, ranked third.
4. **One run with the service's clock a year ahead ends the intake.** It withdraws the open offers and
   calls those with no job `unplaced`. README.md's cure reopens the division, but not those offers.
5. **An uncertain offer ignores a reordered list.** After a failed send, the ranking is reversed, and the
   next run still sends it to ann, now last of four, as "Ranked 1". Likewise bob is sent an "upgrade"
   that he has since put below his job.
6. **A refused withdrawal in the last run before closing leaves other places empty for good.** Ann's is
   refused, so Risk waits and doesn't pass on bob's place either. It closes with both free.
7. **`roster` doesn't say that the ledger is missing,** or is a broken link. It exits with 0 and shows
   nobody with a job. Ann, who was hired and then taken off the ranking, reads `unplaced`.
8. **Ten calls that always hang block all later ones.** The run took five minutes and exited with 1,
   and never tried the two good offers behind them.
9. **A mark that's added during a run doesn't stop that run's offer.** The next run withdraws it.
10. **A cut in places takes nothing back.** Two offers stay open for one place, though the run says so.

A release that arrives a whole run late does turn `hired` into `unplaced`. The owner has already accepted
that, in the ticket on leaving.

## 2027-01-07, a second review, at 51d0577
One new bug, which takes a rare sequence of events. The code hasn't changed since the review above, so its
two bugs still stand.

### What was tried
All of it used the built program, against a new fake of SERVICE.md.
- 900 random seasons of 26 runs, with refusals, marks, added places and closing dates. In 600, old ledgers
  were put back, and in half of those the ledger was also lost. The table, the roster, and each reason's
  rank, choice and counts matched a separate model. The bug below was found by hand.
- Seasons of 16 rounds for 10,000 graduates, with up to 17,480 offers or 1,000 divisions. No command took
  over 2.3 s.
- HTTPS, `Retry-After`, a rate limit, a slow list, and responses that were chunked, had no length or had
  extra fields.
- Signals during a call, closed standard streams, odd folders and tokens, and odd numbers, encodings and
  repeated fields in lists.json.

### Bugs
**1. Restoring a ledger after a run without it can give someone two jobs, or release the one they prefer.**
- Input: Markets ranks bob and ann, and Risk ranks cy and ann. Each has 1 place, and closes on 1 February.
  Ann chooses Markets and then Risk, bob chooses Markets, and cy chooses Risk. `reply_days` is 7, and the
  lists never change. There's one run a day from 7 January:
  1. A run makes offers to bob and cy.
  2. Cy declines. The service refuses Risk's offer to ann with a 500, so it stays uncertain. After this
     run, ledger.json is backed up.
  3. ledger.json is lost, and bob declines. The run rebuilds it and offers ann Markets, which she accepts.
  4. The backup is put back. The run adopts her Markets job, and still sends her Risk's offer.
  5. Ann accepts that too, and the runs go on.
- Right: ann ends `hired` by Markets alone, and Risk's place is free. NOTES.md says that a missing or old
  ledger is rebuilt, and by its rule 3, someone who accepts two offers keeps the later, which they
  preferred. She does end that way if the backup is put back without the loss in step 3.
- Seen: she keeps both jobs. Two months later, runs still exit with 0 and give no warning. Both divisions
  count her as accepted, the roster has `ann,provisional,Markets,Risk,`, and the intake never completes,
  though both have closed.
- She can also lose the better job. Add Tech, with 1 place, which ranks di and ed, who choose only Tech.
  Between steps 1 and 2, di declines, and an extra run's offer to ed is refused, as it is again in step 2.
  After step 5, the run prints "Markets, ann: released, having accepted a division they prefer" and exits
  with 0. She's `hired` by Risk, her second choice, and Markets is empty.

### Gaps for the owner to decide
The documents allow each of these. Each was seen, and none is in the list above.
1. **A service that asks for a wait can hold the folder for hours.** With a 503 and `Retry-After: 20` on
   every write, 12 offers took 4 minutes, so 2,000 would take 11 hours. These are refusals, so the stop
   at ten calls never applies.
2. **A rate limit spreads one round over days.** At 100 calls a minute, with a 429 that asks for a wait of
   60 s, each run sent 99 offers and said that "the service has stopped responding". A round of 320 took
   four daily runs.
3. **A list that takes over 10 seconds to arrive stops every run,** even if it's arriving steadily. One of
   2.2 MB at 200 KB a second did. That's a limit on the list's size in practice, and the list only grows.
4. **An offer that can't be delivered blocks that graduate's lower choices.** The service always refuses
   Markets' offer to ann. Risk, her second choice, ranks her first, and leaves its place empty with
   0 waiting. Standard error only mentions Markets.
5. **Taking someone's job out of their choices makes any other division an "upgrade".** Ann is `hired` by
   Markets, her first choice. With only Risk left in her choices, she's offered it as "An upgrade from
   Markets", ahead of cy, who has nothing.
6. **An intake can be complete with more hires than places.** Risk is cut to one place after two
   acceptances, and closes. `run` exits with 1, but `status` says "The intake is complete." below a Free
   of -1, and `roster` calls both `hired` with no warning.
7. **The roster passes on ids such as `=1+1` and `007` as they are,** as its ticket asks. A spreadsheet
   may take them for a formula and a number.
