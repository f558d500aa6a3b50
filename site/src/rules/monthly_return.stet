// The whole return, as it's saved and signed.
import json { Json }
import time
import ./ledger { Ledger }
import ./listing { Pasted, Unreadable }
import ./tuning { Tuning }

pub data Contents {
  station: Text = "",
  gauge: Text = "",
  pasted: Pasted = Pasted {},
  unreadable: List<Unreadable> = [],
  ledger: Ledger = Ledger(Set()),
  tuning: Tuning = Tuning {},
}

pub fn Contents.with_lists(self, pasted: Pasted) -> Contents {
  listing = pasted.read()
  var ledger = copy @ledger
  ledger.relist(listing.entries)
  Contents { ..self, pasted, ledger, unreadable: listing.unreadable }
}

pub fn Contents.retune(edit self, tuning: Tuning) {
  claim identical(self, Contents { ..old self, tuning })

  @tuning = tuning
}

// The next month's return is for the same stretch of river.
pub fn Contents.next_month(self) -> Contents {
  Contents { station: @station, gauge: @gauge, tuning: @tuning }
}

pub data Signature { name: Text, date: time.Date }

pub type Return { pub readonly contents: Contents, pub readonly signature: Signature? = none }

pub Return is Json

pub fn Return.new(take contents: Contents) -> Return { Return { contents } }

// A signature never stays under anything but what was signed.
pub fn Return.amend(edit self, contents: Contents) {
  claim @contents == contents
  claim @signature == if contents == old @contents { old @signature } else { none }

  if contents != @contents { (@contents, @signature) = (contents, none) }
}

pub fn Return.set_signature(edit self, signature: Signature?) { @signature = signature }

test "a signature outlasts only an amendment that changes nothing" {
  var signed = Return(Contents {})
  signed.set_signature(Signature { name: "Ann", date: time.Date { year: 2027, month: 1, day: 4 } })
  signed.amend(Contents {})
  expect signed.signature is not none
  signed.amend(Contents { gauge: "Another" })
  expect signed.signature is none
}
