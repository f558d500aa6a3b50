// A slip that weighs up the ticked entries, and offers what can be done with them.
import router
import ../desk
import ../picks
import ../rules/fit { Fit, measure, needs_remark, sizes_agree }
import ../rules/hints { hint_for }
import ../rules/matches { Match }
import ../rules/note { reasons_for }
import ../rules/pairing { title_of }
import ../rules/statement { Line }
import ../rules/wording

type Prospect = can_match(Match) | one_list | impossible(Text)

fn prospect_of(lines: [Line]) -> Prospect {
  found = Match(lines.map(line => line.entry), desk.gauge_clock) catch refusal {
    :river_first(operation, change) = refusal else return :one_list
    moved = wording.day_and_time(operation.at)
    seen = wording.day_and_time(desk.gauge_clock.time_of(change))
    return :impossible(
      "These can't be matched. The river changed on {seen}, and {operation.plant} wasn't moved until {moved}."
    )
  }

  :can_match(found)
}

pub view Slip() {
  if picks.lines.is_empty() { return }

  <section
    class="slip screen-only"
    aria-label="Ticked entries"
    on.keydown.escape={picks.leave_slip()}
  >
    <header>
      <h3 id="slip-title" class="typed" tabindex="-1">{title_of(picks.lines)}</h3>
      <button class="link" on.click={picks.leave_slip()}>"Clear ticks"</button>
    </header>
    match prospect_of(picks.lines) {
      :can_match(found) => <MatchChoices found={found}/>
      :one_list => <ReasonChoices lines={picks.lines}/>
      :impossible(why) => <p class="amiss" role="alert">{why}</p>
    }
  </section>
}

view MatchChoices(found: Match) {
  fit = measure(found, desk.tuning, desk.gauge_clock)

  <Figures fit={fit}/>
  if picks.pairing is some(pairing) and pairing.is_confirmed {
    <div class="choices">
      // The ledger's match may have its entries in another order, if the lists were pasted again.
      <button id="decide" on.click={picks.release(pairing.found)}>"Release match"</button>
      <p class="small-print">"This match is confirmed, and retuning leaves it alone."</p>
    </div>
  } else {
    // The key keeps a remark that was typed for one match off the next.
    <Confirmation key={found.entries} found={found} is_within={fit.is_within(desk.tuning)}/>
  }
}

view Confirmation(found: Match, is_within: Bool) {
  var remark = ""
  live remarked = found.with_remark(@remark.trim())
  live is_refused = needs_remark(@remarked, desk.tuning, desk.gauge_clock)

  task keep_typing {
    run while not @remark.is_blank()

    await router.ask_before_leaving("Leave without saving what you've typed?")
  }

  <form class="choices" on.submit={picks.confirm(@remarked)}>
    <label>
      <span class="caption">"Remark"</span>
      <input
        class="typed"
        aria-label="Remark on this match"
        aria-required={not is_within}
        autocomplete="off"
        value={edit @remark}
      />
    </label>
    <button id="decide" class="primary" disabled={@is_refused}>
      if is_within { "Confirm match" } else { "Confirm outside tolerance" }
    </button>
  </form>
  if not is_within {
    <p class="amiss" role="status">"A match that's outside tolerance needs a remark to say why."</p>
  }
  if picks.lines.any(line => line.note is not none) {
    <p class="small-print">"The match will replace the reasons given for these entries."</p>
  }
}

view Figures(fit: Fit) {
  <dl>
    <Figure label="Dam moved">"{wording.change(fit.released)} m³/s"</Figure>
    <Figure label="River moved" is_amiss={not sizes_agree(fit.released, fit.recorded, desk.tuning)}>
      "{wording.change(fit.recorded)} m³/s"
    </Figure>
    <Figure label="Should take">{wording.span(fit.expected_travel)}</Figure>
    <Figure label="Took" is_amiss={not fit.is_on_time(desk.tuning)}>
      {wording.span(fit.travel)}
    </Figure>
  </dl>
}

view Figure(label: Str, is_amiss: Bool = false, children: view()) {
  <div>
    <dt class="caption">{label}</dt><dd class="typed" class.amiss={is_amiss}>children()</dd>
  </div>
}

view ReasonChoices(lines: [Line]) {
  first = lines.first() else return

  if lines.size == 1
      and hint_for(first, desk.statement.lines, desk.tuning, desk.gauge_clock) is some(hint) {
    <p>{hint}</p>
  }
  <p class="small-print">"Tick an entry in the facing column to make a match, or give a reason."</p>
  <div class="choices">
    for reason in reasons_for(first.entry.side) {
      if not lines.all(line => desk.period.allows(line.entry, reason)) { continue }
      <button
        class="small"
        class.amiss={reason.is_query}
        aria-pressed={lines.all(line => line.note?.reason == reason)}
        on.click={picks.give_reason(reason)}
      >
        {reason.label}
      </button>
    }
    if lines.any(line => line.note is not none) {
      <button class="small ghost" on.click={picks.give_reason(none)}>"Withdraw reason"</button>
    }
  </div>
}
