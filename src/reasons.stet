// Works out why each of a round's offers is made, once the round is planned. The reasons are
// printed, and preference.stet later reads them as evidence of what a graduate had chosen.
import json { Json }
import ./ledger { Ledger, OfferId }
import ./lists { Lists }
import ./rounds
import ./vacancies

// The facts when an offer was made. Ranks and choices count from 1.
pub data Reason is Json {
  rank: Int,
  choice: Int,
  freed_by: Text?,      // the graduate who last had the place
  upgrade_from: Text?,  // the division whose offer this graduate had accepted
  above: Above,
}

// How many of those who rank higher weren't eligible, by cause.
pub data Above is Json {
  already_offered: Int = 0,
  holds_better: Int = 0,
  not_chosen: Int = 0,
  accepted_elsewhere: Int = 0,
  left: Int = 0,
}

// Adds a reason for each offer that `rounds.plan` added to `before`.
pub fn explain(lists: Lists, before: Ledger, edit planned: Ledger) {
  claim identical(planned.offers, (old planned).offers)
  claim planned.latest_time == (old planned).latest_time

  earlier = before.by_graduate()
  freed = vacancies.freed(before)
  for name, division in lists.divisions {
    var last_holders = Deque<Text>(), above = Above {}
    for id in freed.get(name) else [] { last_holders.push_back(id.graduate) }

    for index, graduate in division.ranking {
      id = OfferId { division: name, graduate }
      if planned.offers.has(id) and not before.offers.has(id) {
        position = lists.choices[graduate].find(name)
          else panic("an offer only goes to someone who chose the division")
        planned.reasons[id] = Reason {
          rank: index + 1,
          choice: position + 1,
          freed_by: last_holders.pop_front(),
          // A tie goes by the ledger's order here, and by the lists' order in the roster.
          upgrade_from: before.newest_job(earlier.get(graduate) else [])?.division,
          above,
        }
      }

      match rounds.obstacle(lists, planned, id) else break {
        :already_offered => above.already_offered += 1
        :holds_better => above.holds_better += 1
        :not_chosen => above.not_chosen += 1
        :accepted_elsewhere => above.accepted_elsewhere += 1
        :left => above.left += 1
        :closed => break
      }
    }
  }
}
