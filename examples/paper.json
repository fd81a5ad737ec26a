{
  "title": "Kelp recovery after marine heatwaves",
  "journal": "Coastal Ecology",
  "dates": {"submitted": "2027-01-15", "accepted": "2027-04-10", "published": "2027-09-01"},
  "authors": [
    {
      "name": "Ada Okafor", "corresponding": true,
      "affiliations": [{"university": "Northfield University", "role": "faculty"}]
    },
    {"name": "Ben Lindqvist", "affiliations": [{"university": "Southgate Institute", "role": "graduate_student"}]}
  ],
  "grants": [
    {"funder": "Harbor Trust", "number": "HT-2291", "awarded": "2025-06-01"},
    {"funder": "Science Council", "number": "SC-88410", "awarded": "2024-10-01"}
  ]
}
