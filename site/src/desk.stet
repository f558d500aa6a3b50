// The return that's being worked on, and everything that follows from it.
import storage
import ./rules/monthly_return { Return }
import ./rules/pairing { pairings_of }
import ./rules/statement { draw_up }
import ./sample/sample

live store = storage.slot("return", Return(sample.month()), area: :unsent)

pub live contents = @store.value.contents
pub live tuning = @contents.tuning
pub live statement = draw_up(@contents.ledger, @tuning)
pub live pairings = pairings_of(@statement, @tuning)
