// Pastes every number of copies of two repeated rows, and compares that with a plain model.
import ./entry { Entry, Side }
import ./helpers { match_of }
import ./note { Note }

type Decision = logged_twice | undecided | explained | queried | first_match | second_match
type Decisions = List<Decision> where it.size <= 5

// Each copy has a remark of its own, which shows where it ends up.
data ModelCopy { decision: Decision, remark: Text }

fn model_of(decisions: [Decision]) -> List<ModelCopy> {
  List.filled_by(decisions.size, at => ModelCopy { decision: decisions[at], remark: "Copy {at}" })
}

fn after_paste(take copies: List<ModelCopy>, left: Int) -> List<ModelCopy> {
  turns: List<List<Decision>> = [
    [:logged_twice],
    [:undecided],
    [:explained, :queried],
    [:first_match, :second_match],
  ]

  for turn in turns {
    while copies.size > left {
      last = copies.find_last_where(it => turn.has(it.decision)) else break
      _ = copies.remove(last)
    }
  }

  while copies.size < left { copies.push(ModelCopy { decision: :undecided, remark: "" }) }
  copies
}

fn lists_of(operations: Int, changes: Int) -> Pasted {
  Pasted {
    dam: "2027-01-04 05:50, Unit 1, +42\n".repeat(operations),
    river: "2027-01-04 08:16, +41, 79\n".repeat(changes),
  }
}

// Makes the model's decisions afresh, with just these of its matches.
fn decided(operations: [ModelCopy], changes: [ModelCopy], matches: [Decision]) -> Contents {
  var contents = Contents {}.with_lists(lists_of(operations.size, changes.size))
  (entries, copies) = (contents.ledger.entries.keys(), operations + changes)
  for at, entry in entries {
    remark = copies[at].remark
    contents.ledger.set_note(entry, match copies[at].decision {
      :logged_twice => Note { reason: :logged_twice, remark }
      :explained => Note { reason: :gauge_fault, remark }
      :queried => Note { reason: if entry.side == :dam { :not_seen } else { :unlogged }, remark }
      else => continue
    })
  }

  for decision in matches {
    var matched = List<Entry>()
    for at, entry in entries {
      if copies[at].decision == decision { matched.push(entry) }
    }

    contents.ledger.confirm(match_of(matched).with_remark(decision.name))
  }

  contents
}

fn expect_each_paste_to_agree(dam: [Decision], river: [Decision]) {
  matches = [Decision.first_match, :second_match].filter(it => dam.has(it) and river.has(it))
  (operations, changes) = (model_of(possible(dam, matches)), model_of(possible(river, matches)))
  before = decided(operations, changes, matches)

  for dam_left in 0..=dam.size + 1 {
    for river_left in 0..=river.size + 1 {
      (moves, rises) = (after_paste(operations, dam_left), after_paste(changes, river_left))
      whole = matches.filter(decision => {
        (moves + rises).count(it => it.decision == decision)
          == (operations + changes).count(it => it.decision == decision)
      })

      expect before.with_lists(lists_of(dam_left, river_left)) == decided(moves, rises, whole)
    }
  }
}

// A match needs a copy from each list.
fn possible(decisions: [Decision], matches: [Decision]) -> List<Decision> {
  decisions.map(it => {
    if it is :first_match | :second_match and not matches.has(it) { Decision.undecided } else { it }
  })
}

test "a paste keeps the copies that matter most, with their decisions" (
  dam: Decisions,
  river: Decisions,
) {
  expect_each_paste_to_agree(dam, river)
}

test "a paste agrees with the model for every way to decide on three copies" {
  three: List<Decision> = [each(Decision.all), each(Decision.all), each(Decision.all)]
  expect_each_paste_to_agree(three, [:first_match, :second_match])
  expect_each_paste_to_agree([:first_match, :second_match], three)
}
