// The whole return, as it's saved and signed.
import json { Json }
import time { YearMonth }
import ./copies { numbered_afresh }
import ./entry { Entry }
import ./fit { measure, needs_remark }
import ./ledger { Ledger, carries_decisions_over, only_adds_matches, spares_matches }
import ./listing { Listing, Outside, Pasted, Unreadable, has_every_row }
import ./matches { Match, dam_comes_first, differs_only_in_remark }
import ./period { Period, month_of }
import ./rows { filled_lines }
import ./tuning { Tuning }

pub data Contents {
  period: Period = :undated,
  station: Text = "",
  gauge: Text = "",
  pasted: Pasted = Pasted {},
  unreadable: List<Unreadable> = [],
  outside: List<Outside> = [],
  ledger: Ledger = Ledger(Set()),
  tuning: Tuning = Tuning {},
}

// A pasted row of another month is no entry, so any entry of one was brought forward.
pub fn Contents.is_brought_forward(self, entry: Entry) -> Bool { not @period.covers(entry) }

pub fn Contents.brought_forward(self) -> Set<Entry> {
  claim every entry: Entry {
    result.has(entry) == (@ledger.entries.has(entry) and not @period.covers(entry))
  }

  @ledger.entries.filter(entry => @is_brought_forward(entry))
}

// Lists with only another month's rows were likely pasted in the wrong return or date order.
pub fn Contents.misses_its_month(self) -> Bool {
  not @outside.is_empty() and @ledger.entries.all(entry => @is_brought_forward(entry))
}

pub fn Contents.carries(self, entry: Entry) -> Bool {
  entry.side == :dam and @ledger.notes.get(entry)?.reason == :other_month
}

// An entry that's put down to another month is open, unless it goes there or she says where it is.
pub proof fn no_entry_is_waved_away(contents: Contents, entry: Entry) {
  claim if contents.ledger.is_settled(entry)
      and contents.ledger.notes.get(entry) is some(note)
      and note.reason == :other_month {
    contents.carries(entry) or not note.remark.is_blank()
  }
}

// Which copies of a row are carried makes no difference to the next month.
pub fn Contents.carried(self) -> Set<Entry> {
  claim every entry: Entry {
    result.has(entry) == (0 <= entry.repeat < @copies_carried(entry))
  }

  claim every entry in result {
    any marked in @ledger.entries { marked.row() == entry.row() and @carries(marked) }
  }

  numbered_afresh(@ledger.entries.keys().filter(entry => @carries(entry)))
}

pub spec fn Contents.copies_carried(self, entry: Entry) -> Int {
  @ledger.entries.keys().count(it => it.row() == entry.row() and @carries(it))
}

// What's brought forward is an operation of the month before, and goes no further.
pub fn Contents.is_for(self, period: Period) -> Bool {
  @period == period and @ledger.entries.all(entry => {
    period.covers(entry)
      or (entry.side == :dam
        and period.previous() == Period.month(month_of(entry))
        and not @carries(entry))
  })
}

pub fn Contents.agrees_with(self, listing: Listing) -> Bool {
  @ledger.entries == @brought_forward().union(listing.entries)
    and @unreadable == listing.unreadable
    and @outside == listing.outside
}

pub fn Contents.with_lists(self, pasted: Pasted) -> Contents {
  spec entries = result.ledger.entries
  spec unreadable = result.unreadable
  spec outside = result.outside
  spec reading = pasted.read(@period)
  spec dam = pasted.dam.lines()
  spec river = pasted.river.lines()

  // The entries and the rows set aside are just what these lists say, with all that was brought
  // forward, and no row goes uncounted.
  claim every entry: Entry {
    entries.has(entry)
      == if @is_brought_forward(entry) {
        @ledger.entries.has(entry)
      } else {
        reading.entries.has(entry)
      }
  }

  claim unreadable == reading.unreadable and outside == reading.outside
  claim 0
    <= filled_lines(dam)
      + filled_lines(river)
      + @brought_forward().size
      - entries.size
      - unreadable.size
      - outside.size
    <= 2
  claim has_every_row(reading, :dam, dam, pasted.date_order, @period)
  claim has_every_row(reading, :river, river, pasted.date_order, @period)

  // The supervisor loses no work, apart from her decisions about rows that have gone.
  claim carries_decisions_over(result.ledger, @ledger)
  claim spares_matches(result.ledger, @ledger)
  claim result.ledger.gauge_clock == @ledger.gauge_clock
  claim result == Contents { ..self, pasted, ledger: result.ledger, unreadable, outside }

  listing = pasted.read(@period)
  var ledger = copy @ledger
  ledger.relist(@brought_forward().union(listing.entries))
  Contents { ..self, pasted, ledger, unreadable: listing.unreadable, outside: listing.outside }
}

// Passes over any match that's outside tolerance and has no remark.
pub fn Contents.confirm(edit self, chosen: [Match]) {
  claim identical(self, Contents { ..old self, ledger: @ledger })
  claim identical(@ledger.entries, old @ledger.entries)
  claim @ledger.gauge_clock == old @ledger.gauge_clock
  claim only_adds_matches(@ledger, old @ledger, chosen)
  claim explains_new_matches(self, old self)

  // Nothing else stands in the way of a match whose entries are free, and in order.
  claim if chosen is [found]
      and (every entry in found.entries { (old @ledger).is_unconfirmed(entry) })
      and dam_comes_first(found.entries, @ledger.gauge_clock)
      and (not found.remark.is_blank()
        or measure(found, @tuning, @ledger.gauge_clock).is_within(@tuning)) {
    @ledger.confirmed.all.has(found)
  }

  @ledger.confirm_each(
    chosen.filter(found => not needs_remark(found, @tuning, @ledger.gauge_clock))
  )
}

// Returns false, and does nothing, if that would leave a match outside tolerance with no remark.
pub fn Contents.set_match_remark(edit self, remarked: Match) -> ignorable Bool {
  claim result
    == (not remarked.remark.is_blank()
      or measure(remarked, @tuning, @ledger.gauge_clock).is_within(@tuning))
  claim if result {
    differs_only_in_remark(@ledger.confirmed, old @ledger.confirmed, remarked)
  } else {
    identical(self, old self)
  }

  claim explains_new_matches(self, old self)

  if needs_remark(remarked, @tuning, @ledger.gauge_clock) { return false }
  @ledger.set_match_remark(remarked)
  true
}

// No match is confirmed outside tolerance without a remark, or has its remark blanked there.
pub spec fn explains_new_matches(now: Contents, was: Contents) -> Bool {
  every found in now.ledger.confirmed.all {
    was.ledger.confirmed.all.has(found)
      or not found.remark.is_blank()
      or measure(found, now.tuning, now.ledger.gauge_clock).is_within(now.tuning)
  }
}

pub fn Contents.retune(edit self, tuning: Tuning) {
  claim identical(self, Contents { ..old self, tuning })

  @tuning = tuning
}

// A new month's return is for the same stretch of river.
pub fn Contents.blank_for(self, month: YearMonth) -> Contents {
  claim result.period == :month(month)
  claim (result.station, result.gauge, result.tuning) == (@station, @gauge, @tuning)
  claim result.ledger.gauge_clock.fast_by == 0
  claim result.pasted == Pasted {}
    and result.ledger.entries.is_empty()
    and result.unreadable.is_empty()
    and result.outside.is_empty()

  Contents { period: :month(month), station: @station, gauge: @gauge, tuning: @tuning }
}

pub data Signature { name: Text, date: time.Date }

pub type Return { pub readonly contents: Contents, pub readonly signature: Signature? = none }

pub Return is Json { is_saved = true }

pub fn Return.new(take contents: Contents) -> Return {
  claim identical(result.contents, old contents) and result.signature is none

  Return { contents }
}

pub table Stamp | label: Str {
  draft         | "Draft"
  items_open    | "Signed, items open"
  reconciled    | "Reconciled"
}

pub fn Return.stamp(self) -> Stamp {
  spec ledger = @contents.ledger
  claim (result == :draft) == (@signature is none)
  claim (result == :reconciled)
    == (@signature is not none
      and (every entry in ledger.entries { ledger.is_settled(entry) })
      and @contents.unreadable.is_empty()
      and (@contents.outside.is_empty()
        or any entry in ledger.entries { @contents.period.covers(entry) }))

  if @signature is none { return :draft }
  if @contents.misses_its_month() { return :items_open }
  if @contents.ledger.open_count() == 0 and @contents.unreadable.is_empty() {
    :reconciled
  } else {
    :items_open
  }
}

// Finds the period of a return that was saved before there were months.
pub fn Return.dated(self, sample: Pasted) -> Return {
  claim result.signature == @signature
  claim identical(result.contents, Contents { ..@contents, period: result.contents.period })
  claim every entry in @contents.ledger.entries { result.contents.period.covers(entry) }

  entries = @contents.ledger.entries.keys()
  var period = Period.undated
  if entries.first() is some(first) { period = :month(month_of(first)) }
  if @contents.pasted.dam == sample.dam and @contents.pasted.river == sample.river {
    period = :sample
  }

  if not entries.all(entry => period.covers(entry)) { period = :undated }
  Return { ..self, contents: Contents { ..@contents, period } }
}

// A signature never stays under anything but what was signed.
pub fn Return.amend(edit self, contents: Contents) {
  claim @contents == contents
  claim @signature == if contents == old @contents { old @signature } else { none }

  if contents != @contents { (@contents, @signature) = (contents, none) }
}

pub fn Return.set_signature(edit self, signature: Signature?) {
  claim @signature == signature and identical(@contents, old @contents)

  @signature = signature
}

test "a signature outlasts only an amendment that changes nothing" {
  var signed = Return(Contents {})
  signed.set_signature(Signature { name: "Ann", date: time.Date { year: 2027, month: 1, day: 4 } })
  signed.amend(Contents {})
  expect signed.signature is not none
  signed.amend(Contents { gauge: "Another" })
  expect signed.signature is none
}
