// An awkward month at a station that doesn't exist. sample.tests lists what's awkward about it.
import ../rules/listing { Pasted }
import ../rules/monthly_return { Contents }

const control_room: Str = embed "control_room.csv"
const gauge: Str = embed "gauge.csv"

pub fn month() -> Contents {
  var contents = Contents { station: "Kettle Ghyll (sample)", gauge: "Harrow Bridge" }
  contents.paste(Pasted { dam: control_room, river: gauge })
  contents
}
