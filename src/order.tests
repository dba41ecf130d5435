const tier = `{"outline": {"shape": "round", "diameter": 25}, "height": 7.5}`

fn problem(fields: Str) -> Text {
  _ = read("\{{fields}}") catch e { return "{e}" }
  "accepted"
}

test "an order needs only its guests and tiers" {
  expect read("\{\"guests\": 12, \"tiers\": [{tier}]}") == Order {
    guests: 12,
    tiers: [Tier { outline: :round(Round { diameter: 25 }), height: 7.5 }],
    tolerance_percent: 10,
    min_thickness: 2,
  }
}

test "a mistake in an order is refused, and named" {
  expect problem("\"guests\": 0, \"tiers\": [{tier}]").contains("guests")
  expect problem(`"guests": 1, "tiers": []`).contains("at least one tier")
  for (right, wrong, name) in [
    ("25", "-25", "diameter"),
    ("25", "1e30", "diameter"),
    ("7.5", "0", "height"),
    ("round", "star", "shape"),
    (`"round", "diameter"`, `"numeral", "digits": "5a", "length"`, "must be digits"),
    (`"round", "diameter"`, `"numeral", "digits": "", "length"`, "must be digits"),
    ("7.5", `7.5, "suports": []`, "suports"),
    ("7.5", `7.5, "wedges": "true"`, "wedges"),
    ("7.5", `7.5, "wedges": 1`, "wedges"),
    ("7.5", `7.5, "wedges": null`, "wedges"),
  ] {
    expect problem("\"guests\": 1, \"tiers\": [{tier.replace(right, wrong)}]").contains(name)
  }
}

expect millimetres(2.55) == 25.5
