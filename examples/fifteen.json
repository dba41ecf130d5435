{
  "title": "15 anos da Júlia",
  "guests": 50,
  "tiers": [{"outline": {"shape": "numeral", "digits": "15", "length": 35}, "height": 6}]
}
