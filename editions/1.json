{
  "edition": 1,
  "questions": [
    {"name": "well", "type": "number", "min": 1, "max": 40000},
    {"name": "visited", "type": "date"},
    {"name": "status", "type": "choice", "options": ["working", "partial", "broken"]},
    {"name": "fault", "type": "choice", "options": ["pump", "pipe", "dry", "other"],
     "when": [{"question": "status", "is": ["partial", "broken"]}]},
    {"name": "days_down", "type": "number", "min": 0, "max": 999,
     "when": [{"question": "status", "is": ["broken"]}]},
    {"name": "mechanic_called", "type": "choice", "options": ["no", "yes"],
     "when": [{"question": "days_down", "at_least": 3}]},
    {"name": "households", "type": "group", "max": 12, "questions": [
      {"name": "people", "type": "number", "min": 1, "max": 30},
      {"name": "pays", "type": "choice", "options": ["no", "yes"]},
      {"name": "fee", "type": "number", "min": 1, "max": 5000,
       "when": [{"question": "pays", "is": ["yes"]}]}
    ]},
    {"name": "remarks", "type": "text", "max_length": 300}
  ]
}
