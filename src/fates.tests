import ./samples { gift, parish }

// The fate of 100.00 that was given under one of the sample wordings.
fn fate(wording: Str, answer: Answer) -> Fate {
  decide(parish(), gift("G", "Ann", 500, wording), 100, answer, short: 0)
}

fn by_donor(amount: Money, to: Str) -> Transfer { Transfer { amount, to, allowed_by: :donor } }

test "under a silent wording, the donor decides" {
  expect fate("kitchen card", :silent) == waits(100, :no_reply)
  expect fate("kitchen card", :disagreeing) == waits(100, :replies_disagree)
  expect fate("kitchen card", :chose(:refund)) == Fate { returned: 100 }
  expect fate("kitchen card", :chose(:transfer("roof"))) == Fate { transfer: by_donor(100, "roof") }
}

test "a split moves up to its amount, and refunds the rest" {
  expect fate("kitchen card", :chose(:split("ramp", 30)))
    == Fate { returned: 70, transfer: by_donor(30, "ramp") }
  expect fate("kitchen card", :chose(:split("ramp", 101)))
    == Fate { transfer: by_donor(100, "ramp") }
  expect fate("kitchen card", :chose(:split("ramp", 0))) == Fate { returned: 100 }
}

test "with nothing short, a top-up is refunded" {
  expect fate("kitchen card", :chose(:top_up("roof"))) == Fate { returned: 100, is_top_up: true }
}

test "a promised refund needs no reply, but the donor may waive it" {
  expect fate("kitchen grant", :silent) == Fate { returned: 100 }
  expect fate("kitchen grant", :chose(:transfer("roof")))
    == Fate { transfer: by_donor(100, "roof") }
}

test "a wording's transfer stands, whatever the reply" {
  expect fate("supper", each(:silent, :disagreeing, :chose(:refund), :chose(:transfer("roof"))))
    == Fate { transfer: Transfer { amount: 100, to: "general", allowed_by: :wording } }
}

test "nothing moves to canceled work" {
  expect fate("leaflet", :chose(:split("kitchen", 30)))
    == Fate { returned: 70, wait: Wait { amount: 30, reason: :destination_canceled("kitchen") } }

  var books = parish()
  books.wordings[0].if_unused = :transfer("kitchen")
  ann = gift("G", "Ann", 500, "leaflet")
  expect decide(books, ann, 100, :silent, short: 0) == waits(100, :no_reply)
  expect decide(books, ann, 100, :chose(:refund), short: 0) == Fate { returned: 100 }
}

test "an anonymous gift waits, unless its wording moves it" {
  anonymous = Gift { id: "G", donor: none, amount: 500, wording: "kitchen grant" }
  expect decide(parish(), anonymous, 100, :silent, short: 0) == waits(100, :donor_unknown)
  expect decide(parish(), Gift { ..anonymous, wording: "supper" }, 100, :silent, short: 0)
      .transferred()
    == 100
}

test "a gift with nothing unused has nothing to decide" {
  expect decide(parish(), gift("G", "Ann", 500, each("supper", "leaflet")), 0, :silent, short: 0)
    == Fate {}
}
