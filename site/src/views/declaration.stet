// The declaration and its signature line, and the stamp that says whether it's been signed.
import locale
import ../desk
import ../rules/monthly_return { Signature }
import ../rules/wording

live open_entries = desk.tallies.sum(tally => tally.open())
live unreadable_rows = desk.contents.unreadable.size
live outside_month = desk.contents.outside.size

live outside_tolerance =
  desk.pairings.filter(it => it.is_confirmed and not it.fit.is_within(desk.tuning))

live unremarked = @outside_tolerance.count(it => it.found.remark.is_blank())
live fast_by = desk.gauge_clock.fast_by

pub view Declaration() {
  <p class="declaration">
    "I have compared the control room log with the gauge record. Every entry is matched or explained"
    if @open_entries > 0 or @unreadable_rows > 0 {
      ", "
      <strong class="amiss">
        "except for {@open_entries.with_noun("open entry", "open entries")}"
        " and {@unreadable_rows.with_noun("unreadable row", "unreadable rows")}"
      </strong>
    }
    "."
    if @fast_by != 0 {
      way = if @fast_by > 0 { "fast" } else { "slow" }
      " The gauge's times are corrected for a clock {@fast_by.abs()} min {way}."
    }
    if @outside_month > 0 {
      " {@outside_month.with_noun("row is", "rows are")} outside the month."
    }
    if desk.contents.misses_its_month() {
      " "
      <strong class="amiss">{wording.missed_month}</strong>
    }
    if not @outside_tolerance.is_empty() {
      " "
      <strong class="amiss">
        "{@outside_tolerance.size.with_noun("match is", "matches are")} outside tolerance"
        if @unremarked > 0 { " ({@unremarked} with no remark)" }
        "."
      </strong>
    }
  </p>
  if desk.signature is some(signature) { <Signed signature={signature}/> } else { <Unsigned/> }
}

view Unsigned() {
  var name = ""

  fn sign() {
    date = locale.local_date(Clock.now()) else panic("the device's clock has no date")
    desk.set_signature(Signature { name: @name.trim(), date })
  }

  <form class="boxes" on.submit={sign()}>
    <label class="line">
      <span class="caption">"Signature of operations supervisor"</span>
      <input class="typed signature screen-only" autocomplete="name" value={edit @name}/>
      <span class="signature print-only"></span>
    </label>
    <div><span class="caption">"Date"</span></div>
    <div class="act screen-only">
      <button class="primary" disabled={@name.is_blank()}>"Sign the return"</button>
    </div>
  </form>
}

view Signed(signature: Signature) {
  <div class="boxes">
    <div class="line">
      <span class="caption">"Signature of operations supervisor"</span>
      <span class="signature">{signature.name}</span>
    </div>
    <div>
      <span class="caption">"Date"</span>
      <span class="typed date">{wording.full_date(signature.date)}</span>
    </div>
    <div class="act screen-only">
      <button on.click={desk.set_signature(none)}>"Withdraw signature"</button>
    </div>
  </div>
}

pub view RubberStamp() {
  <p class="stamp" class.reconciled={desk.stamp == :reconciled}>{desk.stamp.label}</p>
}
