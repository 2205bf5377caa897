import ./samples { gift }

fn about_g1(replies: [Reply]) -> Answer { answer_about(gift("G1", "Ann", 100, "leaflet"), replies) }

fn refund(donor: Str, id: Str? = none) -> Reply { Reply { donor, choice: :refund, gift: id } }

fn to_roof(id: Str? = none) -> Reply { Reply { donor: "Ann", choice: :transfer("roof"), gift: id } }

test "only the donor's own replies about the gift count" {
  expect about_g1([refund("Bo"), refund("Bo", "G1"), refund("Ann", "G2")]) == :silent
  expect about_g1([refund("Ann"), to_roof("G2")]) == :chose(:refund)
}

test "a reply that names the gift takes the place of a general one, in either order" {
  expect about_g1([refund("Ann"), to_roof("G1")]) == :chose(:transfer("roof"))
  expect about_g1([to_roof("G1"), refund("Ann")]) == :chose(:transfer("roof"))
}

test "a donor may repeat a reply, but not contradict it" {
  expect about_g1([refund("Ann"), refund("Ann")]) == :chose(:refund)
  expect about_g1([refund("Ann"), to_roof()]) == :disagreeing
}

test "nobody speaks for an anonymous gift" {
  anonymous = Gift { id: "G1", donor: none, amount: 100, wording: "leaflet" }
  expect answer_about(anonymous, [refund("", "G1")]) == :silent
}
