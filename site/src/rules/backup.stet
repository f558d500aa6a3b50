// The register's returns, as one file.
import json { Json }
import ./monthly_return { Contents, Return }
import ./older_reading
import ./period { Period }
import ./register { Register }

// An earlier version may have misread a return's lists. The file names those returns, so that they
// can be restored, while any other whose rows don't agree with its lists is damaged.
data Backup { returns: List<Return>, misread: List<Period> }
Backup is Json { is_saved = true }

fn misread_among(kept: [Return]) -> List<Period> {
  kept.filter(it => not is_a_known_reading(it.contents)).map(it => it.contents.period)
}

// An older page didn't name the returns that agreed with its own reading, so that counts too.
fn is_a_known_reading(contents: Contents) -> Bool {
  contents.agrees_with(contents.pasted.read(contents.period))
    or contents.agrees_with(older_reading.read(contents.pasted, contents.period))
}

pub fn write(register: Register) -> Text {
  kept = register.listed().map(period => register.returns[period].value)
  json.encode(Backup { returns: kept, misread: misread_among(kept) })
}

// Returns none if the file is damaged, or breaks a rule.
pub fn read(text: Str) -> Register? {
  backup = json.decode_saved<Backup>(text) catch _ { return none }
  found = Map.of(backup.returns, it => (it.contents.period, Frozen.of(it)))
  if found.size != backup.returns.size or found.has(:sample) { return none }
  if not misread_among(backup.returns).all(period => backup.misread.has(period)) { return none }
  Register.of(found)
}
