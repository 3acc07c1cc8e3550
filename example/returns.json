{
  "contest": {"title": "Riverton council", "seats": 9, "parties": ["Labor", "Civic", "Green", "Farmers"]},
  "precincts": [
    {"name": "Old Town", "registered": 2400, "reports": [{"votes": [742, 431, 268, 97], "is_final": true}]},
    {"name": "Harbor", "registered": 1900, "reports": [{"votes": [633, 322, 171, 64], "is_final": true}]},
    {"name": "Mill Lane", "registered": 1600, "reports": [{"votes": [281, 502, 149, 88], "is_final": true}]},
    {"name": "College", "registered": 2100, "reports": [{"votes": [571, 344, 362, 41], "is_final": true}]},
    {"name": "Orchards", "registered": 900, "reports": [{"votes": [160, 131, 48, 66], "is_final": false}]},
    {"name": "Station", "registered": 700},
    {"name": "Island", "registered": 250}
  ]
}
