{
  "reply_days": 7,
  "divisions": [
    {"name": "Markets", "places": 1, "ranking": ["ann", "bob", "cy"]},
    {"name": "Risk", "places": 2, "ranking": ["ann", "bob", "di", "cy"]}
  ],
  "graduates": [
    {"id": "ann", "choices": ["Markets"]},
    {"id": "bob", "choices": ["Markets", "Risk"]},
    {"id": "cy", "choices": ["Risk", "Markets"]},
    {"id": "di", "choices": ["Risk"]}
  ]
}
