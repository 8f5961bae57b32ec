{"next_floor":{"stet_version":2,"cages":[["kiln_lane",{"bay":0,"code":"K14","place":"Kiln Lane"}],["millbrook",{"bay":1,"code":"M6","place":"Millbrook"}],["northgate",{"bay":2,"code":"N6","place":"Northgate"}],["tannery",{"bay":3,"code":"T29","place":"Tannery"}],["bell_hill",{"bay":4,"code":"B80","place":"Bell Hill"}],["saltmarsh",{"bay":7,"code":"S52","place":"Saltmarsh"}],["bridge_end",{"bay":8,"code":"B30","place":"Bridge End"}],["harbor",{"bay":9,"code":"H7","place":"Harbor"}],["kingsway",{"bay":10,"code":"K41","place":"Kingsway"}],["spinney",{"bay":11,"code":"S25","place":"Spinney"}]]},
"planned":{"stet_version":2,"cages":[["kiln_lane",{"bay":0,"code":"K14","place":"Kiln Lane"}],["millbrook",{"bay":1,"code":"M6","place":"Millbrook"}],["northgate",{"bay":2,"code":"N6","place":"Northgate"}],["tannery",{"bay":3,"code":"T29","place":"Tannery"}],["bell_hill",{"bay":4,"code":"B80","place":"Bell Hill"}],["saltmarsh",{"bay":7,"code":"S52","place":"Saltmarsh"}],["bridge_end",{"bay":8,"code":"B30","place":"Bridge End"}],["harbor",{"bay":9,"code":"H7","place":"Harbor"}],["kingsway",{"bay":10,"code":"K41","place":"Kingsway"}],["spinney",{"bay":11,"code":"S25","place":"Spinney"}],[{"added":0},{"bay":12,"code":"L30","place":"St Ives"}]]},
"today":{"date":"2027-03-01",
"floor":{"stet_version":2,"cages":[["kiln_lane",{"bay":0,"code":"K14","place":"Kiln Lane"}],["millbrook",{"bay":1,"code":"M6","place":"Millbrook"}],["northgate",{"bay":2,"code":"N6","place":"Northgate"}],["tannery",{"bay":3,"code":"T29","place":"Tannery"}],["bell_hill",{"bay":4,"code":"B80","place":"Bell Hill"}],["saltmarsh",{"bay":7,"code":"S52","place":"Saltmarsh"}],["bridge_end",{"bay":8,"code":"B30","place":"Bridge End"}],["harbor",{"bay":9,"code":"H7","place":"Harbor"}],["kingsway",{"bay":10,"code":"K41","place":"Kingsway"}],["spinney",{"bay":11,"code":"S25","place":"Spinney"}]]},
"journal":[{"belongs":"kiln_lane"},{"belongs":"kiln_lane"},{"started_again":"kiln_lane"},{"belongs":"kiln_lane"},{"belongs":"kiln_lane"},{"belongs":"kiln_lane"},{"belongs":"kiln_lane"},{"belongs":"kiln_lane"},{"checked":"kiln_lane"},{"stray":{"found_in":"tannery","belongs_in":"bell_hill"}},{"stray":{"found_in":"tannery","belongs_in":"bell_hill"}},{"miscounted":{"found_in":"kiln_lane","belongs_in":"kingsway"}},{"miscounted":{"found_in":"kiln_lane","belongs_in":"kingsway"}},{"dropped":7},{"dropped":6}]},
"past":[{"date":"2027-03-01",
"floor":{"stet_version":2,"cages":[["kiln_lane",{"bay":0,"code":"K14","place":"Kiln Lane"}],["millbrook",{"bay":1,"code":"M6","place":"Millbrook"}],["northgate",{"bay":2,"code":"N6","place":"Northgate"}],["tannery",{"bay":3,"code":"T29","place":"Tannery"}],["bell_hill",{"bay":4,"code":"B80","place":"Bell Hill"}],["saltmarsh",{"bay":7,"code":"S52","place":"Saltmarsh"}],["bridge_end",{"bay":8,"code":"B30","place":"Bridge End"}],["harbor",{"bay":9,"code":"H7","place":"Harbor"}],["kingsway",{"bay":10,"code":"K41","place":"Kingsway"}],["spinney",{"bay":11,"code":"S25","place":"Spinney"}]]},
"cages":[{"route":"kiln_lane","in_cage":3,"stage":"checked"},{"route":"millbrook","in_cage":0,"stage":"open"},{"route":"northgate","in_cage":0,"stage":"open"},{"route":"tannery","in_cage":0,"stage":"open"},{"route":"bell_hill","in_cage":2,"stage":"open"},{"route":"saltmarsh","in_cage":0,"stage":"open"},{"route":"bridge_end","in_cage":0,"stage":"open"},{"route":"harbor","in_cage":0,"stage":"open"},{"route":"kingsway","in_cage":2,"stage":"open"},{"route":"spinney","in_cage":0,"stage":"open"}],"on_pile":0,"strays":[{"found_in":"kiln_lane","belongs_in":"kingsway"},{"found_in":"kiln_lane","belongs_in":"kingsway"},{"found_in":"tannery","belongs_in":"bell_hill"},{"found_in":"tannery","belongs_in":"bell_hill"}]}],
"cage_in_hand":"kiln_lane","routes_added":1}
