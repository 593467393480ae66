// A slow, plain model of one run, written from README.md and NOTES.md. It shares no logic with the
// program, and has to stay that way.
import ./fake_service { FakeOffer }
import ./lists { Lists }
import ./reasons { Reason }

// `offers` has the service's offers, and those that haven't reached it as "uncertain".
// `in_doubt` has those that the run couldn't withdraw or release. `reasons` has those that were
// saved before the run, by label.
pub data Model {
  lists: Lists,
  offers: List<FakeOffer>,
  in_doubt: List<FakeOffer> = [],
  times_read: List<Moment> = [],
  reasons: Map<Text, Reason> = Map(),
}

// Makes a run at `now` in which every call arrives. The three lists are as in FakeService.
pub fn Model.run(
  edit self,
  now: Moment,
  accepts_at_last_moment: [Text],
  unreachable: [Text],
  stuck: [Text],
) {
  @times_read.push(now)
  while @end_one(now, accepts_at_last_moment, stuck) {}

  round = (@offers.map(offer => offer.round).max() else 0) + 1
  while @draft_one(round, now) {}

  for at in 0..@offers.size {
    offer = copy @offers[at]
    can_go = not @is_over(offer.division) and not unreachable.has(offer.graduate)
    if offer.status == "uncertain" and can_go and not @in_doubt.has(offer) {
      @offers[at].status = "open"
    }
  }
}

pub fn Model.has_work_left(self) -> Bool {
  not @in_doubt.is_empty()
    or @offers.any(offer => offer.status == "uncertain" or @is_over(offer.division))
    or @lists.choices.keys().any(graduate => @jobs_of(graduate).size > 1)
}

// Returns whether a run can tell that the graduate would rather have the first of two offers.
pub fn Model.prefers(self, first: FakeOffer, second: FakeOffer) -> Bool {
  choices = @lists.choices[first.graduate]
  by_choices = choices.filter(name => name == first.division or name == second.division).first()
  (later, earlier) = if first.round > second.round { (first, second) } else { (second, first) }
  if first.round == second.round { return by_choices == first.division }
  if by_choices != earlier.division { return later == first }

  // The rounds and the choices disagree.
  theirs = @offers.filter(offer => offer.graduate == first.graduate)
  explained = theirs.filter(offer => @reasons.has(offer.label()))
  is_unchanged = explained.all(offer => {
    reason = @reasons[offer.label()]
    choices.get(reason.choice - 1) == offer.division
      and not choices.first_items(reason.choice).has(reason.upgrade_from else "")
  })

  if 0 < explained.size < theirs.size and is_unchanged { return earlier == first }
  reason = @reasons.get(later.label()) else return false
  later == first and (@reasons.has(earlier.label()) or reason.upgrade_from == earlier.division)
}

// Returns the graduates whose offers in doubt pause the division.
pub fn Model.paused_by(self, division: Str) -> Set<Text> {
  if @is_closed(division) { return Set() }
  staying = @in_doubt.map(offer => offer.graduate).filter(doubted => not @lists.left.has(doubted))
  Set.of(staying.filter(doubted => @lists.choices[doubted].has(division)))
}

// Returns whom a division that's over its places has to name, lowest ranked first.
pub fn Model.stranded(self, division: Str) -> List<Text> {
  var names = List<Text>()
  for graduate in @lists.divisions[division].ranking {
    for offer in @offers {
      if offer.division != division or offer.graduate != graduate { continue }
      if offer.status == "uncertain" and @is_over(division) { names.insert(0, graduate) }
    }
  }

  names
}

pub fn Model.promised(self, division: Str) -> Int {
  @offers.count(offer => offer.division == division and takes_a_place(offer))
}

pub fn Model.has(self, division: Str, graduate: Str) -> Bool {
  @offers.any(offer => offer.division == division and offer.graduate == graduate)
}

pub fn Model.jobs_of(self, graduate: Str) -> List<FakeOffer> {
  @offers.filter(offer => offer.graduate == graduate and offer.status == "accepted")
}

pub fn Model.has_a_job(self, graduate: Str) -> Bool { not @jobs_of(graduate).is_empty() }

pub fn Model.summary(self) -> Text {
  @offers
    .map(offer => "{offer.division} {offer.graduate} {offer.round} {offer.status}")
    .sorted()
    .join(", ")
}

// Returns the graduate's line of the roster. No name here needs quotes.
pub fn Model.roster_row(self, graduate: Str) -> Text {
  var job = "", others = List<Text>(), waiting_for = List<Text>()
  for offer in @offers.sorted_by(offer => offer.round).reversed() {
    if offer.graduate != graduate or not takes_a_place(offer) { continue }
    if job == "" and offer.status == "accepted" {
      job = offer.division
    } else {
      others.push(offer.division)
    }
  }

  for division in @lists.choices[graduate] {
    eligible = @lists.divisions[division].ranking.filter(ranked => @is_eligible(division, ranked))
    if eligible.find(graduate) is some(at) { waiting_for.push("{division} {at + 1}") }
  }

  var standing = "unplaced"
  if waiting_for.size > 0 { standing = "waiting" }
  if others.size > 0 { standing = "offered" }
  if job != "" {
    standing = if standing == "unplaced" { "hired" } else { "provisional" }
  }

  if @lists.left.has(graduate) { standing = "left" }
  "{graduate},{standing},{job},{others.join("; ")},{waiting_for.join("; ")}"
}

// Returns the lines that follow the table.
pub fn Model.closing_lines(self) -> List<Text> {
  var lines = List<Text>()
  rows = @lists.choices.keys().map(graduate => @roster_row(graduate))
  for row in rows {
    if row.split(',').list() is [graduate, "left", job, ..] and job != "" {
      lines.push("{graduate} has left, but holds a job in {job} until they decline it.")
    }
  }

  if @is_past(@lists.upgrades_until) { lines.push("Upgrades have ended.") }
  closed = @lists.divisions.keys().filter(division => @is_closed(division))
  if closed.size > 0 { lines.push("Closed: {closed.join(", ")}") }
  is_done = rows.all(row => is_final(row) or (row.contains(",left,") and row.ends_with(",,")))
  if closed.size == @lists.divisions.size and is_done { lines.push("The intake is complete.") }

  lines
}

pub fn is_final(row: Str) -> Bool { row.contains(",hired,") or row.contains(",unplaced,") }

fn takes_a_place(offer: FakeOffer) -> Bool { offer.status is "accepted" | "open" | "uncertain" }

fn Model.is_over(self, division: Str) -> Bool {
  @promised(division) > @lists.divisions[division].places
}

fn Model.is_past(self, date: Moment?) -> Bool {
  date is some(given) and not @times_read.all(time => time < given)
}

fn Model.is_closed(self, division: Str) -> Bool { @is_past(@lists.divisions[division].closes) }

fn Model.is_listed(self, division: Str, graduate: Str) -> Bool {
  @lists.divisions[division].ranking.has(graduate) and @lists.choices[graduate].has(division)
}

// Ends one offer that's over, and returns false if there's none.
fn Model.end_one(edit self, now: Moment, accepts_at_last_moment: [Text], stuck: [Text]) -> Bool {
  for at in List.filled_by(@offers.size, at => at).sorted_by(at => -@offers[at].round) {
    offer = copy @offers[at]
    has_moved_on = @jobs_of(offer.graduate).any(job => job != offer and @prefers(job, offer))
    has_left = @lists.left.has(offer.graduate)
    ending = match offer.status {
      "accepted" if has_moved_on => "released"
      "open" if has_left or has_moved_on or offer.expires_at < now => {
        if accepts_at_last_moment.has(offer.graduate) { "accepted" } else { "withdrawn" }
      }
      "uncertain" if has_left => "withdrawn"
      "uncertain" if has_moved_on or not @is_listed(offer.division, offer.graduate) => "withdrawn"
      else => continue
    }

    if stuck.has(offer.label()) {
      _ = @in_doubt.push_unique(offer)
      continue
    }

    @offers[at].status = ending
    return true
  }

  false
}

fn Model.is_eligible(self, division: Str, graduate: Str) -> Bool {
  if not @is_listed(division, graduate) or @has(division, graduate) { return false }
  if @is_closed(division) or @lists.left.has(graduate) { return false }
  if @is_past(@lists.upgrades_until) and @has_a_job(graduate) { return false }
  choices = @lists.choices[graduate]
  preferred = choices[..choices.find(division) else panic("they list each other")]
  not @offers.any(offer => {
    offer.graduate == graduate and takes_a_place(offer) and preferred.has(offer.division)
  })
}

// Gives one free place to the best eligible graduate, in place of any other offer that they have
// in this round. Returns false if no place can be filled.
fn Model.draft_one(edit self, round: Int, now: Moment) -> Bool {
  for division in @lists.divisions.keys().reversed() {
    listed = copy @lists.divisions[division]
    if @promised(division) >= listed.places or not @paused_by(division).is_empty() { continue }
    graduate = listed.ranking.first_where(ranked => @is_eligible(division, ranked)) else continue
    @offers.retain(offer => offer.graduate != graduate or offer.round != round)
    @offers.push(FakeOffer { division, graduate, round, status: "uncertain", expires_at: now })
    return true
  }

  false
}
