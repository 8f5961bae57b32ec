// How a floor was saved until the lead could set out her own: ten cages, in two full rows of five.
// It's only for reading those books. They didn't save their places, so those are given here, and
// mustn't change with first_floor.stet.
import json { Json }
import ./codes { Code }
import ./floor { Cage, Route, bays_in_row }
import ./places { Place }

pub type FloorV1 { cages: [CageV1; 10] }
  // allow(slow-guard): There are only ten cages.
  claim every i, a in @cages {
    every j, b in @cages { i == j or (a.bay != b.bay and a.code != b.code) }
  }

pub FloorV1 is Json

type BayV1 = Int where 0 <= it < 10
data CageV1 { bay: BayV1, code: Code }

fn CageV1.named(self, place: Place) -> Cage {
  Cage { bay: if @bay < 5 { @bay } else { @bay - 5 + bays_in_row }, code: @code, place }
}

pub fn FloorV1.by_route(self) -> Map<Route, Cage> {
  var cages = Map<Route, Cage>()
  cages[:kiln_lane] = @cages[0].named("Kiln Lane")
  cages[:millbrook] = @cages[1].named("Millbrook")
  cages[:northgate] = @cages[2].named("Northgate")
  cages[:tannery] = @cages[3].named("Tannery")
  cages[:bell_hill] = @cages[4].named("Bell Hill")
  cages[:saltmarsh] = @cages[5].named("Saltmarsh")
  cages[:bridge_end] = @cages[6].named("Bridge End")
  cages[:harbor] = @cages[7].named("Harbor")
  cages[:kingsway] = @cages[8].named("Kingsway")
  cages[:spinney] = @cages[9].named("Spinney")
  cages
}
