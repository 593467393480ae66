// Builds lists for the other tests.
import json

// Writes lists.json. A division is ("Markets", 2, "ann bob"), and a graduate ("ann", "Markets
// Risk").
pub fn lists_json(divisions: [(Str, Int, Str)], graduates: [(Str, Str)]) -> Text {
  division_objects = divisions.map(((name, places, ranking)) => {
    json.object().put("name", name).put("places", places).put("ranking", words(ranking)).finish()
  })

  graduate_objects = graduates.map(((id, choices)) => {
    json.object().put("id", id).put("choices", words(choices)).finish()
  })

  json.object()
    .put("reply_days", 7)
    .raw_list("divisions", division_objects)
    .raw_list("graduates", graduate_objects)
    .finish()
}

fn words(text: Str) -> List<Text> { text.words().map(word => "{word}") }
