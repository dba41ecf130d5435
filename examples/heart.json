{
  "title": "Noivado de Ana & João",
  "guests": 24,
  "tiers": [{"outline": {"shape": "heart", "length": 26}, "height": 7}]
}
