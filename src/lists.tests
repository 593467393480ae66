import ./examples { words }

// Takes the same arguments as `examples.lists_of`, but they may have mistakes that no Lists could.
fn lists_json(divisions: [(Str, Int, Str)], graduates: [(Str, Str)]) -> Text {
  division_objects = divisions.map(((name, places, ranking)) => {
    json.object().put("name", name).put("places", places).put("ranking", words(ranking)).finish()
  })

  graduate_objects = graduates.map(((id, choices)) => {
    json.object().put("id", id).put("choices", words(choices)).finish()
  })

  json.object()
    .put("reply_days", 7)
    .raw_list("divisions", division_objects)
    .raw_list("graduates", graduate_objects)
    .finish()
}

fn mistake_in(source: Str) -> Text {
  _ = parse(source) catch e { return e.message }
  "none"
}

test "rankings and choices keep their order" {
  lists = parse(
    lists_json([("Risk", 2, "bob ann"), ("Tech", 0, "")], [("ann", "Tech Risk"), ("bob", "")])
  )
  expect lists.reply_days == 7
  expect lists.divisions["Risk"] == Division { places: 2, ranking: ["bob", "ann"] }
  expect lists.choices["ann"] == ["Tech", "Risk"]
}

test "a repeated name is refused" {
  expect mistake_in(lists_json([("Risk", 1, ""), ("Risk", 2, "")], []))
    == "Risk appears twice in the divisions"
  expect mistake_in(lists_json([], [("ann", ""), ("ann", "")]))
    == "ann appears twice in the graduates"
  expect mistake_in(lists_json([("Risk", 1, "ann ann")], [("ann", "")]))
    == "ann appears twice in the ranking of Risk"
  expect mistake_in(lists_json([("Risk", 1, "")], [("ann", "Risk Risk")]))
    == "Risk appears twice in the choices of ann"
}

test "an unknown name is refused" {
  expect mistake_in(lists_json([("Risk", 1, "Ann")], [("ann", "")]))
    == "Ann, in the ranking of Risk, is unknown"
  expect mistake_in(lists_json([("Risk", 1, "")], [("ann", "Rsk")]))
    == "Rsk, in the choices of ann, is unknown"
}

test "a value that's out of range, or a misspelled field, is refused" {
  expect mistake_in(lists_json([("Risk", -1, "")], [])).contains("divisions[0].places")
  expect mistake_in(lists_json([(" ", 1, "")], [])).contains("can't be blank")
  expect mistake_in(lists_json([], [("ann\nbob", "")])).contains("control characters")
  expect mistake_in(lists_json([], []).replace("7", "0")).contains("reply_days")
  expect mistake_in(lists_json([], []).replace("reply_days", "reply_day")).contains("reply_day")
}

// Each date is given as JSON.
fn dated_lists(upgrades_until: Str, closes: Str) -> Text {
  lists_json([("Risk", 1, "")], [])
    .replace(`"reply_days"`, `"upgrades_until":` + upgrades_until + `,"reply_days"`)
    .replace(`"places"`, `"closes":` + closes + `,"places"`)
}

const nine_utc = `"2027-03-01T09:00:00Z"`

test "the dates are optional, and are read with their zones" {
  undated = parse(lists_json([("Risk", 1, "")], []))
  expect undated.upgrades_until is none and undated.divisions["Risk"].closes is none

  dated = parse(dated_lists(nine_utc, `"2027-03-01T10:00:00+01:00"`))
  expect dated.upgrades_until == Moment.from_seconds(1_803_891_600)
  expect dated.divisions["Risk"].closes == dated.upgrades_until
}

test "a date that isn't a time with its zone is refused, by its field's name" {
  wrong = each(
    `"2027-03-01"`,
    `"2027-03-01T09:00:00"`,
    `"2027-02-30T09:00:00Z"`,
    `""`,
    "1803891600",
    "null",
  )
  expect mistake_in(dated_lists(wrong, nine_utc)).contains("upgrades_until")
  expect mistake_in(dated_lists(nine_utc, wrong)).contains("divisions[0].closes")
}

// Ann's mark is given as JSON, and bob has none.
fn marked_lists(left: Str) -> Text {
  lists_json([], [("ann", ""), ("bob", "")]).replace(`"ann"`, `"ann","left":` + left)
}

test "true marks a graduate as having left, and false is the same as no mark" {
  expect parse(marked_lists("true")).left == Set.of(["ann"])
  expect parse(marked_lists("false")) == parse(lists_json([], [("ann", ""), ("bob", "")]))
}

test "any other mark is refused, by its field's name" {
  wrong = each(`"yes"`, `"true"`, `""`, "1", "0", "null", "[]", `{}`, `true,"left":false`)
  expect mistake_in(marked_lists(wrong)).contains("graduates[0].left")
}
