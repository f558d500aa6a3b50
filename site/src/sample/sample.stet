// An awkward month at a station that doesn't exist. sample.tests lists what's awkward about it.
import ../rules/listing { Pasted }
import ../rules/monthly_return { Contents }

pub const station = "Kettle Ghyll (sample)"
const gauge_name = "Harrow Bridge"

const control_room: Str = embed "control_room.csv"
const gauge: Str = embed "gauge.csv"

pub fn month() -> Contents {
  blank = Contents { period: :sample, station, gauge: gauge_name }
  blank.with_lists(Pasted { dam: control_room, river: gauge })
}

// The made-up names aren't carried on to a real month.
pub fn without_its_names(contents: Contents) -> Contents {
  if contents.station != station { return contents }
  Contents {
    ..contents,
    station: "",
    gauge: if contents.gauge == gauge_name { "" } else { contents.gauge },
  }
}
