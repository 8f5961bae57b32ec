// All that a closing page says about one day.
import json { Json }
import time { Date }
import ./floor { Floor, Route }
import ./mix_ups { Cause, Pair }
import ./rules
import ./tally { Stage, Stray, Tally }

pub data CageTotal { route: Route, in_cage: Int, stage: Stage }

pub type Summary {
  pub readonly date: Date,
  pub readonly floor: Floor,
  pub readonly cages: List<CageTotal>,
  pub readonly on_pile: Int,
  pub readonly strays: List<Stray>,
}
  // There's a count for each cage and one for the pile. A filed page is tested as it loads.
  claim @cages.size == @floor.routes().size
  claim every i, line in @cages {
    line.route == @floor.routes()[i] and Size.of(line.in_cage) is not none
  }
  claim Size.of(@on_pile) is not none
  claim every stray in @strays { stray.is_on(@floor) }

pub Summary is Json

// Whether this is a whole and true record of a day.
pub spec fn Summary.records(self, date: Date, floor: Floor, count: Tally) -> Bool {
  @date == date
    and identical(@floor, floor)
    and @strays == count.strays()
    and @on_pile == count.on_pile()
    and @cages.size == floor.routes().size
    and every i, route in floor.routes() {
      line = @cages[i]
      line.route == route
        and line.in_cage == count.in_cage(route)
        and line.stage == count.stage(route)
    }
}

pub fn Summary.of(date: Date, floor: Floor, count: Tally) -> Summary {
  proved require count.is_on(floor)
  claim result.cages.sum(it => it.in_cage) + result.on_pile == count.total()
  claim result.records(date, floor, count)

  proof rules.each_parcel_counts_once(count, floor)
  cages = floor.routes()
    .map(route => CageTotal { route, in_cage: count.in_cage(route), stage: count.stage(route) })

  Summary { date, floor, cages, on_pile: count.on_pile(), strays: count.strays() }
}

pub fn Summary.parcels(self) -> Int {
  claim never panics

  proof floor.a_floor_has_no_more_cages_than_bays(@floor)
  prove @cages.size <= 14 and every line in @cages { 0 <= line.in_cage <= 1 << 56 }
  @cages.sum(it => it.in_cage) + @on_pile
}

pub fn Summary.closed(self) -> Int { @cages.count(it => it.stage == :closed) }

pub fn Summary.strays_from(self, cause: Cause) -> Int {
  @strays.count(stray => Pair.of(stray).cause(@floor) == cause)
}

// This is none if either route wasn't on that day's floor.
pub fn Summary.strays_between(self, pair: Pair) -> Int? {
  claim (result is none) == not (@floor.has(pair.first) and @floor.has(pair.second))

  if not pair.is_on(@floor) { return none }
  @strays.count(it => Pair.of(it) == pair)
}

pub proof fn a_page_totals_its_parcels_and_closed_cages(date: Date, floor: Floor, count: Tally) {
  require count.is_on(floor)

  spec page = Summary.of(date, floor, count)
  claim page.parcels() == count.total()
  claim page.closed() == floor.routes().count(route => count.stage(route) == :closed)
}

// About a working week of the pages, which have the newest first.
pub fn recent(pages: [Summary]) -> [Summary] { pages[..min(pages.size, 5)] }
