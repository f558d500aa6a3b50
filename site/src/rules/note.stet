// What the supervisor says about an entry that has no match.
import ./entry { Side }

// A tag is written beside the entry. A reason only suits a list for which it has one.
pub table Reason | label: Str                   | dam_tag: Str?   | river_tag: Str? | is_query: Bool {
  rain           | "Rain or runoff"             | none            | some("rain")    | false
  other_user     | "Abstraction or inflow"      | none            | some("others")  | false
  too_small      | "Too small to register"      | some("small")   | none            | false
  canceled_out   | "Canceled by another move"   | some("undone")  | none            | false
  logged_twice   | "Logged twice"               | some("twice")   | some("twice")   | false
  gauge_fault    | "Gauge fault"                | some("gauge")   | some("gauge")   | false
  other_month    | "Pairs with another month"   | some("carried") | some("month")   | false
  other          | "Other, as remarked"         | some("other")   | some("other")   | false
  unlogged       | "Query: unlogged operation?" | none            | some("query")   | true
  not_seen       | "Query: not seen at gauge"   | some("query")   | none            | true
}

pub fn Reason.tag_on(self, side: Side) -> Str? {
  if side == :dam { @dam_tag } else { @river_tag }
}

pub fn Reason.suits(self, side: Side) -> Bool { @tag_on(side) is not none }

pub fn reasons_for(side: Side) -> List<Reason> { Reason.all.filter(reason => reason.suits(side)) }

pub data Note { reason: Reason, remark: Text = "" }

// No other month follows up a river change, so only its remark can say what it pairs with.
pub fn Note.lacks_remark(self, side: Side) -> Bool {
  (@reason == :other or (@reason == :other_month and side == :river)) and @remark.is_blank()
}

pub fn Note.explains(self, side: Side) -> Bool {
  claim match (@reason, side) {
    (:unlogged | :not_seen, _) => not result
    (:other, _) | (:other_month, :river) => result == not @remark.is_blank()
    else => result
  }

  not @reason.is_query and not @lacks_remark(side)
}

test "each list is offered the reasons that could apply to it" {
  either = "logged_twice gauge_fault other_month other"
  expect reasons_for(:dam).map(it => it.name).join(" ")
    == "too_small canceled_out {either} not_seen"
  expect reasons_for(:river).map(it => it.name).join(" ") == "rain other_user {either} unlogged"
}

expect Note { reason: :rain }.explains(:river)
expect not Note { reason: :unlogged, remark: "Asked the night shift" }.explains(:river)
expect not Note { reason: :other, remark: " " }.explains(:river)
expect Note { reason: :other, remark: "Ice jam" }.explains(:river)
expect Note { reason: :other_month }.explains(:dam)
expect not Note { reason: :other_month }.explains(:river)
