// What the supervisor says about an entry that has no match.
import ./entry { Side }

// A reason with no side suits either list.
pub table Reason | label: Str                   | side: Side?  | is_query: Bool {
  rain           | "Rain or runoff"             | some(:river) | false
  other_user     | "Abstraction or inflow"      | some(:river) | false
  too_small      | "Too small to register"      | some(:dam)   | false
  canceled_out   | "Canceled by another move"   | some(:dam)   | false
  logged_twice   | "Logged twice"               | none         | false
  gauge_fault    | "Gauge fault"                | none         | false
  other_month    | "Pairs with another month"   | none         | false
  other          | "Other, as remarked"         | none         | false
  unlogged       | "Query: unlogged operation?" | some(:river) | true
  not_seen       | "Query: not seen at gauge"   | some(:dam)   | true
}

pub fn Reason.suits(self, side: Side) -> Bool { @side is none or @side == side }

pub fn reasons_for(side: Side) -> List<Reason> { Reason.all.filter(reason => reason.suits(side)) }

pub data Note { reason: Reason, remark: Text = "" }

// A query explains nothing, and nor does "other" until it has its remark.
pub fn Note.explains(self) -> Bool {
  if @reason == :other { not @remark.is_blank() } else { not @reason.is_query }
}

expect Note { reason: :rain }.explains()
expect not Note { reason: :unlogged, remark: "Asked the night shift" }.explains()
expect not Note { reason: :other, remark: " " }.explains()
expect Note { reason: :other, remark: "Ice jam" }.explains()
