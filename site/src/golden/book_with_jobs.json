{"next_floor":{"cages":[{"bay":0,"code":"K14"},{"bay":1,"code":"MILL"},{"bay":2,"code":"N6"},{"bay":5,"code":"T29"},{"bay":4,"code":"B80"},{"bay":3,"code":"S52"},{"bay":6,"code":"B30"},{"bay":7,"code":"H7"},{"bay":8,"code":"K41"},{"bay":9,"code":"S25"}]},
"planned":{"cages":[{"bay":9,"code":"KILN"},{"bay":1,"code":"MILL"},{"bay":2,"code":"N6"},{"bay":5,"code":"T29"},{"bay":4,"code":"B80"},{"bay":3,"code":"S52"},{"bay":6,"code":"B30"},{"bay":7,"code":"H7"},{"bay":8,"code":"K41"},{"bay":0,"code":"S25"}]},
"today":{"date":"2027-01-08",
"floor":{"cages":[{"bay":0,"code":"K14"},{"bay":1,"code":"M6"},{"bay":2,"code":"N6"},{"bay":5,"code":"T29"},{"bay":4,"code":"B80"},{"bay":3,"code":"S52"},{"bay":6,"code":"B30"},{"bay":7,"code":"H7"},{"bay":8,"code":"K41"},{"bay":9,"code":"S25"}]},
"journal":[{"belongs":"harbor"},{"stray":{"found_in":"kiln_lane","belongs_in":"kingsway"}},{"dropped":1},{"sent_on":[1,"spinney"]},{"stray":{"found_in":"tannery","belongs_in":"bridge_end"}},{"checked":"harbor"}]},
"past":[{"date":"2027-01-07",
"floor":{"cages":[{"bay":0,"code":"K14"},{"bay":1,"code":"M6"},{"bay":2,"code":"N6"},{"bay":3,"code":"T29"},{"bay":4,"code":"B80"},{"bay":5,"code":"S52"},{"bay":6,"code":"B30"},{"bay":7,"code":"H7"},{"bay":8,"code":"K41"},{"bay":9,"code":"S25"}]},
"cages":[{"route":"kiln_lane","in_cage":1,"stage":"open"},{"route":"millbrook","in_cage":0,"stage":"open"},{"route":"northgate","in_cage":0,"stage":"open"},{"route":"tannery","in_cage":0,"stage":"open"},{"route":"bell_hill","in_cage":0,"stage":"open"},{"route":"saltmarsh","in_cage":0,"stage":"open"},{"route":"bridge_end","in_cage":0,"stage":"open"},{"route":"harbor","in_cage":0,"stage":"open"},{"route":"kingsway","in_cage":2,"stage":"closed"},{"route":"spinney","in_cage":0,"stage":"open"}],
"on_pile":0,"strays":[{"found_in":"kiln_lane","belongs_in":"kingsway"},{"found_in":"kiln_lane","belongs_in":"kingsway"}]}],
"cage_in_hand":"harbor"}
