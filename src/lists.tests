import ./examples { lists_json }

fn mistake_in(source: Str) -> Text {
  _ = parse(source) catch e { return e.message }
  "none"
}

test "rankings and choices keep their order" {
  lists = parse(
    lists_json([("Risk", 2, "bob ann"), ("Tech", 0, "")], [("ann", "Tech Risk"), ("bob", "")])
  )
  expect lists.reply_days == 7
  expect lists.divisions["Risk"] == Division { places: 2, ranking: ["bob", "ann"] }
  expect lists.choices["ann"] == ["Tech", "Risk"]
}

test "a repeated name is refused" {
  expect mistake_in(lists_json([("Risk", 1, ""), ("Risk", 2, "")], []))
    == "Risk appears twice in the divisions"
  expect mistake_in(lists_json([], [("ann", ""), ("ann", "")]))
    == "ann appears twice in the graduates"
  expect mistake_in(lists_json([("Risk", 1, "ann ann")], [("ann", "")]))
    == "ann appears twice in the ranking of Risk"
  expect mistake_in(lists_json([("Risk", 1, "")], [("ann", "Risk Risk")]))
    == "Risk appears twice in the choices of ann"
}

test "an unknown name is refused" {
  expect mistake_in(lists_json([("Risk", 1, "Ann")], [("ann", "")]))
    == "Ann, in the ranking of Risk, is unknown"
  expect mistake_in(lists_json([("Risk", 1, "")], [("ann", "Rsk")]))
    == "Rsk, in the choices of ann, is unknown"
}

test "a value that's out of range, or a misspelled field, is refused" {
  expect mistake_in(lists_json([("Risk", -1, "")], [])).contains("divisions[0].places")
  expect mistake_in(lists_json([(" ", 1, "")], [])).contains("can't be blank")
  expect mistake_in(lists_json([], [("ann\nbob", "")])).contains("control characters")
  expect mistake_in(lists_json([], []).replace("7", "0")).contains("reply_days")
  expect mistake_in(lists_json([], []).replace("reply_days", "reply_day")).contains("reply_day")
}
