const to_harbor = Stray { found_in: :tannery, belongs_in: :harbor }

fn tally_of(entries: [Entry]) -> Tally {
  var count = Tally()
  for entry in entries { expect count.apply(entry) }
  count
}

test "a stray counts on the pile, and then in its own cage" {
  var count = tally_of([:belongs(:tannery), :stray(to_harbor)])
  expect (count.in_cage(:tannery), count.on_pile(), count.in_cage(:harbor)) == (1, 1, 0)
  expect count.apply(:dropped(1))
  expect (count.in_cage(:tannery), count.on_pile(), count.in_cage(:harbor)) == (1, 0, 1)
  expect count.strays() == [to_harbor]
}

test "only a parcel on the pile can be dropped off" {
  var count = tally_of([:belongs(:tannery), :stray(to_harbor), :dropped(1)])
  for parcel in 0..3 { expect not count.apply(:dropped(parcel)) }
}

test "a miscounted parcel moves to the pile, and isn't counted again" {
  var count = tally_of([:belongs(:tannery), :belongs(:spinney), :miscounted(to_harbor)])
  expect count.parcels == [:carried(to_harbor), :sorted(:spinney)]
  expect not count.apply(:miscounted(to_harbor))
}

test "a cage waits for its check and its strays, and a later stray uncloses it" {
  var count = tally_of([:stray(to_harbor)])
  expect not count.apply(:closed(:spinney))
  expect count.apply(:checked(:harbor)) and not count.apply(:closed(:harbor))
  expect count.apply(:dropped(0)) and count.apply(:closed(:harbor))
  expect count.apply(:stray(to_harbor))
  expect count.stage(:harbor) == :checked
}

test "a checked cage takes no more strokes until it's reopened" {
  var count = tally_of([:checked(:harbor)])
  expect not count.apply(:belongs(:harbor))
  expect count.apply(:reopened(:harbor)) and count.apply(:belongs(:harbor))
}

test "a stray can be sent on again and again, and stays one stray" {
  var count = tally_of([:stray(to_harbor), :dropped(0), :sent_on(0, :spinney)])
  expect count.parcels == [:carried(Stray { found_in: :tannery, belongs_in: :spinney })]
  expect count.apply(:sent_on(0, :harbor))
  expect count.parcels == [:carried(to_harbor)]
}

test "only a stray can be sent on, and not to the cage that it's for or was found in" {
  var count = tally_of([:belongs(:tannery), :stray(to_harbor)])
  for entry in [
    Entry.sent_on(0, :spinney), :sent_on(1, :harbor), :sent_on(1, :tannery), :sent_on(2, :spinney),
  ] {
    expect not count.apply(entry)
  }
}

test "starting again wipes one cage's count and opens it, and an empty cage can't be" {
  var count = tally_of([
    :belongs(:tannery), :belongs(:spinney), :belongs(:tannery), :checked(:tannery),
    :closed(:tannery), :checked(:spinney),
  ])
  expect count.apply(:started_again(:tannery))
  expect (count.in_cage(:tannery), count.stage(:tannery)) == (0, :open)
  expect (count.in_cage(:spinney), count.stage(:spinney)) == (1, :checked)
  expect not count.apply(:started_again(:tannery)) and not count.apply(:miscounted(to_harbor))
}

test "starting again keeps every stray, dropped off or carried, under its own number" {
  var count = tally_of([
    :belongs(:harbor),
    :stray(to_harbor),
    :stray(to_harbor),
    :dropped(1),
    :started_again(:harbor),
  ])
  expect (count.in_cage(:harbor), count.on_pile(), count.strays()) == (1, 1, [to_harbor, to_harbor])
  expect count.apply(:dropped(2)) and count.apply(:sent_on(1, :spinney))
  expect (count.in_cage(:harbor), count.waiting_for(:spinney)) == (1, 1)
}
