expect first_names.join(" ")
  == "Red Blue Green Yellow Black White Orange Purple Pink Brown Gray Teal"

expect misnamed(first_names).is_empty()

test "capitals and outer spaces don't count in a color's name, in any alphabet" {
  (first, second) = each(("Red", " red "), ("Écru", "éCRU\u{a0}"), ("Синий", "СИНИЙ"))
  expect misnamed([first, "Navy", second]) == [Misnamed { position: 2, fault: :same_as(0) }]
  expect misnamed(["Sea green", "Seagreen", "Écru", "Ecru", "Neutral gray"]).is_empty()
}

test "each color has one fault at most" {
  expect misnamed(["", " ", "NEUTRAL", " neutral "]).map(color => color.fault)
    == [Fault.blank, :blank, :called_neutral, :called_neutral]
}
