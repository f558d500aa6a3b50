// Checks, after every event of a page test, that no control has added or dropped a row, other than
// by changing the pasted lists. The desk tells it what has happened, and nothing on the page
// depends on it.
import ./desk

pub helper row_audit() {
  // The rows that a misread save came with are excused. But once the lists have been read again,
  // nothing but Undo may bring those back.
  var loaded = desk.contents
  var has_been_reread = false

  live is_excused = not @has_been_reread
    and desk.pasted == @loaded.pasted
    and desk.ledger.entries == @loaded.ledger.entries
    and desk.contents.unreadable == @loaded.unreadable
    and desk.contents.outside == @loaded.outside

  tested claim @is_excused
    or desk.ledger.entries == desk.brought_forward.union(desk.pasted.read(desk.period).entries)

  tested claim @is_excused or desk.contents.unreadable == desk.pasted.read(desk.period).unreadable
  tested claim @is_excused or desk.contents.outside == desk.pasted.read(desk.period).outside

  pub fn after_loading() { (@loaded, @has_been_reread) = (desk.contents, false) }

  pub fn before_step() { @has_been_reread = not desk.is_misread }

  pub fn before_undo() { @has_been_reread = false }
}
