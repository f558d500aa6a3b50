// What the supervisor says about an entry that has no match.
import ./entry { Side }

// A reason with no side suits either list. Its tag is written beside the entry.
pub table Reason | label: Str                   | tag: Str  | side: Side?  | is_query: Bool {
  rain           | "Rain or runoff"             | "rain"    | some(:river) | false
  other_user     | "Abstraction or inflow"      | "others"  | some(:river) | false
  too_small      | "Too small to register"      | "small"   | some(:dam)   | false
  canceled_out   | "Canceled by another move"   | "undone"  | some(:dam)   | false
  logged_twice   | "Logged twice"               | "twice"   | none         | false
  gauge_fault    | "Gauge fault"                | "gauge"   | none         | false
  other_month    | "Pairs with another month"   | "carried" | none         | false
  other          | "Other, as remarked"         | "other"   | none         | false
  unlogged       | "Query: unlogged operation?" | "query"   | some(:river) | true
  not_seen       | "Query: not seen at gauge"   | "query"   | some(:dam)   | true
}

pub fn Reason.suits(self, side: Side) -> Bool { @side is none or @side == side }

pub fn reasons_for(side: Side) -> List<Reason> { Reason.all.filter(reason => reason.suits(side)) }

pub data Note { reason: Reason, remark: Text = "" }

// A query explains nothing, and nor does "other" until it has its remark.
pub fn Note.explains(self) -> Bool {
  claim if @reason is :unlogged | :not_seen { not result }
  claim if @reason is :other { result == not @remark.is_blank() }
  claim if @reason is not :unlogged | :not_seen | :other { result }

  if @reason == :other { not @remark.is_blank() } else { not @reason.is_query }
}

test "each list is offered the reasons that could apply to it" {
  either = "logged_twice gauge_fault other_month other"
  expect reasons_for(:dam).map(it => it.name).join(" ")
    == "too_small canceled_out {either} not_seen"
  expect reasons_for(:river).map(it => it.name).join(" ") == "rain other_user {either} unlogged"
}

expect Note { reason: :rain }.explains()
expect not Note { reason: :unlogged, remark: "Asked the night shift" }.explains()
expect not Note { reason: :other, remark: " " }.explains()
expect Note { reason: :other, remark: "Ice jam" }.explains()
