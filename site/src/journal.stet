// A day's entries in the order that they were made, which is all that's saved and all that Undo
// needs.
import ./floor { Floor }
import ./tally { Entry, Tally }

pub type Journal { pub readonly entries: List<Entry>, pub readonly tally: Tally }
  claim identical(@tally, replayed(@entries))
  claim were_all_allowed(@entries)
  claim stays_with(@entries, @tally)

spec fn replayed(entries: [Entry]) -> Tally {
  last = entries.last() else return Tally()
  replayed(entries[..entries.size - 1]).after(last)
}

spec fn were_all_allowed(entries: [Entry]) -> Bool {
  every i, entry in entries { replayed(entries[..i]).allows(entry) }
}

// A floor that has every cage that the entries name has a cage for every parcel.
spec fn stays_with(entries: [Entry], count: Tally) -> Bool {
  every floor: Floor {
    if every entry in entries { entry.is_on(floor) } { count.is_on(floor) }
  }
}

pub fn Journal.new() -> Journal { Journal { entries: [], tally: Tally() } }

// Returns false, and writes nothing, if the tally doesn't allow the entry.
pub fn Journal.write(edit self, entry: Entry) -> Bool {
  claim result == (old @tally).allows(entry)
  claim identical(@tally, (old @tally).after(entry))
  claim if result { @entries == old @entries + [entry] } else { identical(self, old self) }

  if not @tally.apply(entry) { return false }
  @entries.push(entry)
  true
}

// Takes back the last entry, and returns it. The tally is worked out afresh, so whatever else the
// entry did, such as unclosing a cage, goes with it.
pub fn Journal.undo(edit self) -> Entry? {
  claim result == (old @entries).last()
  claim @entries == (old @entries)[..max(0, old @entries.size - 1)]

  last = try @entries.pop()
  @tally = replay(@entries)
  last
}

fn replay(entries: [Entry]) -> Tally {
  claim identical(result, replayed(entries))
  claim stays_with(entries, result)

  var count = Tally()
  for done, entry in entries {
    invariant identical(count, replayed(entries[..done]))
    invariant stays_with(entries[..done], count)

    _ = count.apply(entry)
  }

  count
}

pub proof fn undo_reverses_one_whole_entry(before: Journal, entry: Entry) {
  require before.tally.allows(entry)
  claim written_and_undone(before, entry) == before
}

fn written_and_undone(take journal: Journal, entry: Entry) -> Journal {
  _ = journal.write(entry)
  _ = journal.undo()
  journal
}

// Loading writes each entry again, so it rejects a list that breaks the rules.
pub Journal is StandIn {
  fn stand_in(self) -> List<Entry> { @entries }

  fn from_stand_in(take entries: List<Entry>) -> Journal? {
    claim if result is some(journal) { journal.entries == entries }
    claim (result is not none) == were_all_allowed(entries)

    var journal = Journal()
    for entry in entries {
      if not journal.write(entry) { return none }
    }

    journal
  }
}

// A journal that wouldn't load would take the whole book with it.
pub proof fn a_saved_journal_always_loads(journal: Journal) {
  claim Journal.from_stand_in(journal.stand_in()) == journal
}
