// How an entry reads in the book.
import ./floor { Floor }
import ./tally { Entry, Tally }

pub fn describe(entry: Entry, count: Tally, floor: Floor) -> Text {
  match entry {
    :belongs(route) => "1 counted in {floor.code(route)}"
    :stray(stray) => "Stray in {floor.code(stray.found_in)}, for {floor.code(stray.belongs_in)}"
    :miscounted(stray) =>
      "Miscount in {floor.code(stray.found_in)}, for {floor.code(stray.belongs_in)}"
    :dropped(parcel) => match count.parcels.get(parcel)?.mistake() {
      some(stray) => "Dropped off at {floor.code(stray.belongs_in)}"
      none => panic("only a stray is dropped off")
    }
    :checked(route) => "{floor.code(route)} checked"
    :closed(route) => "{floor.code(route)} closed"
    :reopened(route) => "{floor.code(route)} reopened"
    :sent_on(parcel, to) => match count.parcels.get(parcel)?.mistake() {
      some(stray) => "Stray in {floor.code(stray.found_in)}, sent on to {floor.code(to)}"
      none => panic("only a stray is sent on")
    }
    :started_again(route) => "{floor.code(route)} started again"
  }
}
