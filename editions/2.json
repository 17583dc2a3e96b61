{
  "edition": 2,
  "questions": [
    {"name": "well", "type": "number", "min": 1, "max": 40000},
    {"name": "visited", "type": "date"},
    {"name": "village", "type": "text", "max_length": 30},
    {"name": "status", "type": "choice", "options": ["working", "partial", "broken"]},
    {"name": "fault", "type": "choice", "options": ["pump", "pipe", "solar", "dry", "other"],
     "when": [{"question": "status", "is": ["partial", "broken"]}]},
    {"name": "days_down", "type": "number", "min": 0, "max": 999,
     "when": [{"question": "status", "is": ["broken"]}]},
    {"name": "households", "type": "group", "max": 20, "questions": [
      {"name": "people", "type": "number", "min": 1, "max": 30},
      {"name": "pays", "type": "choice", "options": ["no", "yes"]},
      {"name": "fee", "type": "number", "min": 1, "max": 5000,
       "when": [{"question": "pays", "is": ["yes"]}]},
      {"name": "other_source", "type": "choice", "options": ["well", "river", "vendor"],
       "when": [{"question": "status", "is": ["broken"]}]},
      {"name": "complaint", "type": "text", "max_length": 80}
    ]},
    {"name": "water", "type": "choice", "options": ["clear", "cloudy", "salty"],
     "when": [{"question": "status", "is": ["working", "partial"]}]},
    {"name": "mechanic_called", "type": "choice", "options": ["no", "yes"],
     "when": [{"question": "fault", "is": ["pump", "pipe", "solar"]},
              {"question": "days_down", "at_least": 3}]},
    {"name": "remarks", "type": "text", "max_length": 300}
  ]
}
