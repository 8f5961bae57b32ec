import test_tabs { css }
import ../helpers {
  add_cage, clear_floor, count_a_muddled_morning, count_parcels, find_strays, open_phone,
  plan_oakfield_alone, set_up_four_more, text_of, turn_to,
}

with test_tabs

// This is the morning that README.md walks through.
test "two strays for a look-alike lead to a new sign, which is planned and then done" {
  tab = open_phone()
  count_parcels(tab, 3)
  for _ in 0..2 { tab.click("Belongs in K41") }
  turn_to(tab, "Closing")
  expect text_of(tab, ".figures dd") == "5 | 2 | 2 | 0/10"
  expect text_of(tab, ".verdict > *")
    == "Rewrite a sign. | K14 and K41 were confused most, 2 times."
  expect text_of(tab, ".findings.neighbors .heading > *") == "Neighboring cages | None."
  tab.click("Rewrite K14 as KILN")
  expect text_of(tab, ".suggestion span") == "Planned | The job is listed under Floor."
  turn_to(tab, "Floor")
  tab.click("Jobs done")
  turn_to(tab, "Closing")
  expect text_of(tab, ".suggestion span") == "Done | It applies from the next page."
}

test "a repeated mix-up comes with a remedy, which one tap plans as a job" {
  tab = open_phone()
  count_a_muddled_morning(tab)
  turn_to(tab, "Closing")

  // Swapping B80 with M6 parts T29 from B80, and also M6 from N6.
  expect text_of(tab, ".suggestion")
    == "Swap B80 with M6 | Rewrite K14 as KILN | Rewrite M6 as MILL"
  tab.click("Rewrite K14 as KILN")
  tab.click("Swap B80 with M6")
  expect text_of(tab, ".suggestion .stamp") == "Planned | Planned | Planned"
  turn_to(tab, "Floor")
  expect tab.texts(css(".jobs li")) == [
    "Kiln Lane: rewrite K14 as KILN.",
    "Millbrook: wheel M6 to bay 5 on the back wall.",
    "Bell Hill: wheel B80 to bay 2 on the back wall.",
  ]
  tab.click("Jobs done")
  turn_to(tab, "Closing")
  expect text_of(tab, ".suggestion .stamp") == "Done | Done | Done"
}

test "an empty bay parts neighbors, and a suggested code comes from her own place" {
  tab = open_phone()
  plan_oakfield_alone(tab)
  set_up_four_more(tab)
  find_strays(tab, "L30", ["L03", "L03", "P7"])
  find_strays(tab, "R12", ["P7"])
  turn_to(tab, "Closing")
  expect text_of(tab, ".look_alike h4") == "L30 and L03 2"
  expect text_of(tab, ".suggestion") == "Rewrite L30 as STIV"
  expect text_of(tab, ".neighbors h4") == "R12 and P7 1"
  expect text_of(tab, ".neither h4") == "P7 and L30 1"
}

test "when no swap or code will do, Closing says so and leads to Floor" {
  set_time_limit(120s)
  (first, second, bay, heading, reason) = each(
    (("A1", "Alder"), ("Z99", "Yew"), 6, "neighbors", "No swap would part them."),
    (("Z98", "A"), ("Z99", "Y"), 5, "look_alike", "No code from their places would do."),
    (
      ("Z98", "A"),
      ("Z99", "Y"),
      6,
      "both",
      "No swap would part them, and no code from their places would do.",
    ),
  )
  tab = open_phone()
  turn_to(tab, "Floor")
  clear_floor(tab)
  add_cage(tab, first.0, first.1, "{bay} by the van doors")
  add_cage(tab, second.0, second.1, "7 by the van doors")
  tab.click("Jobs done")
  turn_to(tab, "Count")
  expect text_of(tab, ".sign") == "Z99" and tab.count(css(".by-doors")) == 8 - bay
  for _ in 0..2 { tab.click("Belongs in {first.0}") }
  turn_to(tab, "Closing")
  expect text_of(tab, ".{heading} h4") == "{first.0} and Z99 2"
  expect text_of(tab, ".suggestion") == "{reason} Change a cage on Floor"
  tab.click("Change a cage on Floor")
  expect tab.is_visible("Change Z99")
}
