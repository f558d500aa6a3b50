import time { YearMonth }
import ./listing { Pasted }
import ./monthly_return { Contents }
import ./statement { draw_up }

// Every row has a remark, and all 600 entries are matched.
fn busy_month(month: YearMonth) -> Return {
  var lists = Pasted {}
  for index in 0..300 {
    (day, hour) = ("{month}-{(1 + index / 12).zero_pad(2)}", 2 * (index % 12))
    lists.dam.add("{day} {hour}:00, Unit 1, +42.5, On the dispatcher's order\n")
    lists.river.add("{day} {hour + 1}:55, +41.5, 180.5, Read from the logger\n")
  }

  var contents = Contents {}.blank_for(month).with_lists(lists)
  contents.confirm(draw_up(contents.ledger, contents.tuning).matches.all)
  expect contents.ledger.entries.size == 600 and contents.ledger.open_count() == 0
  Return(contents)
}

test "twelve busy months take less than half of the browser's five million characters" {
  set_time_limit(120s)
  var register = Register()
  for month in 1..=12 { register.put(busy_month(YearMonth { year: 2027, month })) }
  text = Archive {}.holding(register).text
  expect text.size < 2_500_000 and Archive {}.reading(text).register == register
}
