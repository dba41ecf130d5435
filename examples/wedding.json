{
  "title": "Casamento de Bia e Caio",
  "guests": 90,
  "tolerance_percent": 5,
  "min_thickness": 2,
  "tiers": [
    {"outline": {"shape": "heart", "length": 14}, "height": 8},
    {"outline": {"shape": "round", "diameter": 22}, "height": 8,
     "supports": [{"x": -3, "y": 2, "diameter": 1}, {"x": 3, "y": 2, "diameter": 1},
                  {"x": 0, "y": -3, "diameter": 1}]},
    {"outline": {"shape": "round", "diameter": 30}, "height": 9,
     "supports": [{"x": -6, "y": 6, "diameter": 1.2}, {"x": 6, "y": 6, "diameter": 1.2},
                  {"x": -6, "y": -6, "diameter": 1.2}, {"x": 6, "y": -6, "diameter": 1.2}]}
  ]
}
