{
  "answer_days": 20,
  "forwarded_days": 10,
  "urgent_days": 3,
  "copy_days": 5,
  "workdays": ["monday", "tuesday", "wednesday", "thursday", "friday"],
  "holidays": ["2026-12-25", "2027-01-01", "2027-01-18"],
  "cutoff": "17:00",
  "synonyms": [["Wolf management plan", "Save the wolves"]]
}
