import time
import ./listing { Pasted }

// The page wrote this, with an operation of 31 December matched in January. Later versions have to
// go on restoring it, so it mustn't be brought up to date.
const file: Str = embed "../saves/backup.json"

const late_move =
  `{"side":"dam","at":29979320,"change":-42000,"plant":"Unit 1","remark":"","repeat":0}`

const carried_note = `[[` + late_move + `,{"reason":"other_month","remark":""}]]`

fn january_alone() -> Text {
  var register = read(file) else panic("the file is sound")
  register.delete(register.listed()[1])
  write(register)
}

test "a backup reads back, even once the month that carried has been deleted" {
  with_figures = file.trim().replace(`},"tuning"`, `,"gauge_clock":{"fast_by":0}},"tuning"`)
  expect read(file).map(register => write(register)) == with_figures
  expect read(january_alone()) is not none
}

test "what isn't a whole backup is refused" {
  for text in ["", "[]", `{}`, file.replace("signature", "signatvre")] { expect read(text) is none }
  for size in 0..file.trim().size by 37 { expect read(file.first_bytes(size)) is none }
}

test "a backup that breaks a rule is refused" {
  (sound, broken) = each(
    ("other_month", "too_small"),  // January has what December doesn't carry.
    (`"notes":[]`, `"notes":` + carried_note),  // An entry has a match and a reason.
    ("29984176", "29984029"),  // The river moves first.
    (`+41, 79","date`, `+41, 79\n2027-01-09 08:00, +5","date`),  // A row is no entry.
    (`{"month":"2026-12"}`, `{"month":"2026-10"}`),  // The entries are another month's.
    (`{"month":"2026-12"}`, `"sample"`),
  )
  expect file.contains(sound) and read(file.replace(sound, broken)) is none
}

test "only the month before's operations can have been brought forward" {
  expect read(january_alone().replace("29979320", "29979319")) is not none
  expect read(january_alone().replace("29979320", "29879320")) is none
}

test "a backup can't have a month twice, leave out what's carried, or carry it again" {
  [january, december] = json.decode<Backup>(file).returns else panic("it has two")
  empty = Return(Contents { period: january.contents.period })
  var carrying = copy january.contents
  carrying.ledger.release(january.contents.ledger.confirmed.all[0])
  expect read(json.encode(Backup { returns: [Return(carrying)], misread: [] })) is not none
  carrying.ledger.set_reasons(january.contents.brought_forward().keys(), :other_month)
  kept: List<Return> = each([december, december], [empty, december], [Return(carrying), december])
  expect read(json.encode(Backup { returns: kept, misread: [] })) is none
}

test "a return that an earlier version misread can be backed up and restored" {
  var register = Register()
  register.put(Return(Contents { pasted: Pasted { river: "2027-01-02 07:50, +5" } }))
  expect read(write(register)) == register
}

test "an older page's return is restored, whatever the row that it set aside now turns out to be" {
  river = each(
    "2027-01-02 07:50, -5, 40.5,2nd reading",
    "2027-02-02 07:50, 41.0,120.5",  // It's outside the month.
    "2027-01-02 07:50, 41.0,12",     // It has another fault.
  )
  (pasted, period) = (Pasted { river }, Period.month(time.YearMonth { year: 2027, month: 1 }))
  unreadable = older_reading.read(pasted, period).unreadable
  contents = Contents { period, pasted, unreadable }
  expect unreadable.size == 1 and not contents.agrees_with(pasted.read(period))
  expect read(json.encode(Backup { returns: [Return(contents)], misread: [] })) is not none
}
