// The recruiters' lists: each division's places and ranking, each graduate's choices, who has left,
// and the closing dates.
import json { Json }

type Name = Text
  where not it.is_blank(), "can't be blank",
    not it.chars.any(c => c.is_unsafe_to_print()), "can't have control characters"

pub type Places = Int where it >= 0, "can't be negative"
pub type Days = Int where it >= 1, "must be at least 1"

// Rankings and choices both put the best first.
pub data Division { places: Places, ranking: List<Text>, closes: Moment? = none }

pub data Lists {
  reply_days: Days,
  upgrades_until: Moment?,
  divisions: Map<Text, Division>,
  choices: Map<Text, List<Text>>,
  left: Set<Text>,  // the graduates who are marked as having left the intake
}

data DivisionEntry { name: Name, places: Places, ranking: List<Text>, closes: Moment? }
data GraduateEntry is Json { id: Name, choices: List<Text>, left: Bool = false }

data ListsFile {
  reply_days: Days,
  upgrades_until: Moment?,
  divisions: List<DivisionEntry>,
  graduates: List<GraduateEntry>,
}

DivisionEntry is Json { null_is_none = false }
ListsFile is Json { null_is_none = false }

pub fn Lists.has_chosen(self, graduate: Str, division: Str) -> Bool {
  @choices.get(graduate) is some(choices) and choices.has(division)
}

// The graduate has chosen the division, and hasn't left.
pub fn Lists.still_wants(self, graduate: Str, division: Str) -> Bool {
  not @left.has(graduate) and @has_chosen(graduate, division)
}

pub fn Lists.list_each_other(self, division: Str, graduate: Str) -> Bool {
  @divisions.get(division) is some(listed)
    and listed.ranking.has(graduate)
    and @has_chosen(graduate, division)
}

pub data Mistake { message: Text }

// Reads the lists, and refuses any name that's repeated or unknown, since a slip there would cost
// someone their turn.
pub fn parse(source: [u8]) -> Lists {
  file = json.decode_strict<ListsFile>(source) catch e { fail Mistake { message: "{e}" } }
  division_names = distinct(file.divisions.map(division => "{division.name}"), "the divisions")
  graduate_ids = distinct(file.graduates.map(graduate => "{graduate.id}"), "the graduates")

  var divisions = Map<Text, Division>()
  for division in file.divisions {
    check_distinct_and_known(division.ranking, graduate_ids, "the ranking of {division.name}")
    divisions[division.name] = Division {
      places: division.places,
      ranking: division.ranking,
      closes: division.closes,
    }
  }

  var choices = Map<Text, List<Text>>(), left = Set<Text>()
  for graduate in file.graduates {
    check_distinct_and_known(graduate.choices, division_names, "the choices of {graduate.id}")
    choices[graduate.id] = graduate.choices
    if graduate.left { left.add(graduate.id) }
  }

  Lists {
    reply_days: file.reply_days,
    upgrades_until: file.upgrades_until,
    divisions,
    choices,
    left,
  }
}

fn distinct(names: [Text], list: Str) -> Set<Text> {
  var seen = Set<Text>()
  for name in names {
    if not seen.add(name) { fail Mistake { message: "{name} appears twice in {list}" } }
  }

  seen
}

fn check_distinct_and_known(names: [Text], known: Set<Text>, list: Str) {
  for name in distinct(names, list) {
    if not known.has(name) { fail Mistake { message: "{name}, in {list}, is unknown" } }
  }
}
