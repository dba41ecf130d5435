{
  "title": "5 anos do Pedro",
  "guests": 20,
  "tiers": [
    {
      "outline": {"shape": "numeral", "digits": "5", "length": 35},
      "height": 6,
      "supports": [{"x": 0, "y": 13, "diameter": 0.8}]
    }
  ]
}
