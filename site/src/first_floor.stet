// The ten cages that a book begins with, in bays 1 to 5 of each row.
import ./floor { Cage, Route }

const standing: List<(Route, Cage)> = [
  // Along the back wall.
  (:kiln_lane, Cage { bay: 0, code: "K14", place: "Kiln Lane" }),
  (:millbrook, Cage { bay: 1, code: "M6", place: "Millbrook" }),
  (:northgate, Cage { bay: 2, code: "N6", place: "Northgate" }),
  (:tannery, Cage { bay: 3, code: "T29", place: "Tannery" }),
  (:bell_hill, Cage { bay: 4, code: "B80", place: "Bell Hill" }),
  // Along the van doors.
  (:saltmarsh, Cage { bay: 7, code: "S52", place: "Saltmarsh" }),
  (:bridge_end, Cage { bay: 8, code: "B30", place: "Bridge End" }),
  (:harbor, Cage { bay: 9, code: "H7", place: "Harbor" }),
  (:kingsway, Cage { bay: 10, code: "K41", place: "Kingsway" }),
  (:spinney, Cage { bay: 11, code: "S25", place: "Spinney" }),
]

pub const cages = Map.of(standing, it => it)
