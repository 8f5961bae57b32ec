// How entries, jobs and bays read on the page.
import ./floor { Bay, Floor, Job, bays_in_row }
import ./tally { Entry, Tally }

pub fn describe_entry(entry: Entry, count: Tally, floor: Floor) -> Text {
  match entry {
    :belongs(route) => "1 counted in {floor.code(route)}"
    :stray(stray) => "Stray in {floor.code(stray.found_in)}, for {floor.code(stray.belongs_in)}"
    :miscounted(stray) =>
      "Miscount in {floor.code(stray.found_in)}, for {floor.code(stray.belongs_in)}"
    :dropped(parcel) => match count.parcels.get(parcel)?.mistake() {
      some(stray) => "Dropped off at {floor.code(stray.belongs_in)}"
      none => panic("only a stray is dropped off")
    }
    :checked(route) => "{floor.code(route)} checked"
    :closed(route) => "{floor.code(route)} closed"
    :reopened(route) => "{floor.code(route)} reopened"
    :sent_on(parcel, to) => match count.parcels.get(parcel)?.mistake() {
      some(stray) => "Stray in {floor.code(stray.found_in)}, sent on to {floor.code(to)}"
      none => panic("only a stray is sent on")
    }
    :started_again(route) => "{floor.code(route)} started again"
  }
}

pub fn describe_job(job: Job) -> Text {
  match job.work {
    :take_away => "{job.place}: take {job.code} away."
    :rewrite(code) => "{job.place}: rewrite {job.code} as {code}."
    :wheel(bay) => "{job.place}: wheel {job.code} to {bay_name(bay)}."
    :rename(place) => "{job.place}: rename {job.code}’s place as {place}."
    :set_up(bay) => "{job.place}: set up {job.code} in {bay_name(bay)}."
  }
}

// As in "bay 3 by the van doors".
pub fn bay_name(bay: Bay) -> Text {
  row = if bay < bays_in_row { "on the back wall" } else { "by the van doors" }
  "bay {bay % bays_in_row + 1} {row}"
}
