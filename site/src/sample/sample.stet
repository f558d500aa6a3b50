// An awkward month at a station that doesn't exist. sample.tests lists what's awkward about it.
import ../rules/listing { Pasted }
import ../rules/monthly_return { Contents }

pub const station = "Kettle Ghyll (sample)"

const control_room: Str = embed "control_room.csv"
const gauge: Str = embed "gauge.csv"

pub fn month() -> Contents {
  blank = Contents { station, gauge: "Harrow Bridge" }
  blank.with_lists(Pasted { dam: control_room, river: gauge })
}
