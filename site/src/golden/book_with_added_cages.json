{"next_floor":{"stet_version":2,"cages":[["kiln_lane",{"bay":0,"code":"K14","place":"Kiln Lane"}],["millbrook",{"bay":1,"code":"M6","place":"Millbrook"}],["northgate",{"bay":2,"code":"N6","place":"Northgate"}],["tannery",{"bay":3,"code":"T29","place":"Tannery"}],["bell_hill",{"bay":4,"code":"B80","place":"Bell Hill"}],["saltmarsh",{"bay":7,"code":"S52","place":"Saltmarsh"}],["bridge_end",{"bay":8,"code":"B30","place":"Bridge End"}],["harbor",{"bay":9,"code":"H7","place":"Harbor"}],["kingsway",{"bay":10,"code":"K41","place":"Kingsway"}],["spinney",{"bay":11,"code":"S25","place":"Spinney"}],[{"added":0},{"bay":5,"code":"L30","place":"St Ives"}]]},
"planned":{"stet_version":2,"cages":[["kiln_lane",{"bay":0,"code":"K14","place":"Kiln Lane"}],["millbrook",{"bay":1,"code":"M6","place":"Millbrook"}],["northgate",{"bay":2,"code":"N6","place":"Northgate"}],["tannery",{"bay":3,"code":"T29","place":"Tannery"}],["bell_hill",{"bay":4,"code":"B80","place":"Bell Hill"}],["saltmarsh",{"bay":7,"code":"S52","place":"Saltmarsh"}],["bridge_end",{"bay":8,"code":"B30","place":"Bridge End"}],["harbor",{"bay":9,"code":"H7","place":"Harbor"}],["kingsway",{"bay":10,"code":"K41","place":"Kingsway"}],["spinney",{"bay":11,"code":"S25","place":"Spinney"}],[{"added":0},{"bay":5,"code":"L30","place":"St Ives"}],[{"added":1},{"bay":13,"code":"R21","place":"Wharf"}]]},
"today":{"date":"2027-03-01",
"floor":{"stet_version":2,"cages":[["kiln_lane",{"bay":0,"code":"K14","place":"Kiln Lane"}],["millbrook",{"bay":1,"code":"M6","place":"Millbrook"}],["northgate",{"bay":2,"code":"N6","place":"Northgate"}],["tannery",{"bay":3,"code":"T29","place":"Tannery"}],["bell_hill",{"bay":4,"code":"B80","place":"Bell Hill"}],["saltmarsh",{"bay":7,"code":"S52","place":"Saltmarsh"}],["bridge_end",{"bay":8,"code":"B30","place":"Bridge End"}],["harbor",{"bay":9,"code":"H7","place":"Harbor"}],["kingsway",{"bay":10,"code":"K41","place":"Kingsway"}],["spinney",{"bay":11,"code":"S25","place":"Spinney"}],[{"added":0},{"bay":5,"code":"L30","place":"St Ives"}]]},
"journal":[{"belongs":"kiln_lane"},{"belongs":"kiln_lane"},{"belongs":"kiln_lane"},{"stray":{"found_in":{"added":0},"belongs_in":"kiln_lane"}},{"stray":{"found_in":{"added":0},"belongs_in":"millbrook"}},{"dropped":3},{"sent_on":[4,"northgate"]},{"checked":"kiln_lane"},{"closed":"kiln_lane"}]},
"past":[{"date":"2027-03-01",
"floor":{"stet_version":2,"cages":[["kiln_lane",{"bay":0,"code":"K14","place":"Kiln Lane"}],["millbrook",{"bay":1,"code":"M6","place":"Millbrook"}],["northgate",{"bay":2,"code":"N6","place":"Northgate"}],["tannery",{"bay":3,"code":"T29","place":"Tannery"}],["bell_hill",{"bay":4,"code":"B80","place":"Bell Hill"}],["saltmarsh",{"bay":7,"code":"S52","place":"Saltmarsh"}],["bridge_end",{"bay":8,"code":"B30","place":"Bridge End"}],["harbor",{"bay":9,"code":"H7","place":"Harbor"}],["kingsway",{"bay":10,"code":"K41","place":"Kingsway"}],["spinney",{"bay":11,"code":"S25","place":"Spinney"}],[{"added":0},{"bay":5,"code":"L30","place":"St Ives"}]]},
"cages":[{"route":"kiln_lane","in_cage":2,"stage":"open"},{"route":"millbrook","in_cage":0,"stage":"open"},{"route":"northgate","in_cage":0,"stage":"open"},{"route":"tannery","in_cage":0,"stage":"open"},{"route":"bell_hill","in_cage":0,"stage":"open"},{"route":"saltmarsh","in_cage":0,"stage":"open"},{"route":"bridge_end","in_cage":0,"stage":"open"},{"route":"harbor","in_cage":0,"stage":"open"},{"route":"kingsway","in_cage":0,"stage":"open"},{"route":"spinney","in_cage":0,"stage":"open"},{"route":{"added":0},"in_cage":1,"stage":"open"}],"on_pile":0,"strays":[{"found_in":"kiln_lane","belongs_in":{"added":0}}]}],
"cage_in_hand":"kiln_lane","routes_added":2}
