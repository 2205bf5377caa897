import ./samples { closed_parish, gift }

fn about_g1(replies: [Reply]) -> Answer { answer_about(gift("G1", "Ann", 100, "leaflet"), replies) }

fn refund(donor: Str, id: Str? = none) -> Reply { Reply { donor, choice: :refund, gift: id } }

fn to_roof(id: Str? = none) -> Reply { Reply { donor: "Ann", choice: :transfer("roof"), gift: id } }

test "only the donor's own replies about the gift count" {
  expect about_g1([refund("Bo"), refund("Bo", "G1"), refund("Ann", "G2")]) == :silent
  expect about_g1([refund("Ann"), to_roof("G2")]) == :chose(:refund)
}

test "a reply that names the gift takes the place of a general one, in either order" {
  expect about_g1([refund("Ann"), to_roof("G1")]) == :chose(:transfer("roof"))
  expect about_g1([to_roof("G1"), refund("Ann")]) == :chose(:transfer("roof"))
}

test "a donor may repeat a reply, but not contradict it" {
  expect about_g1([refund("Ann"), refund("Ann")]) == :chose(:refund)
  expect about_g1([refund("Ann"), to_roof()]) == :disagreeing
}

fn finally_about_g1(replies: [Reply], is_later: Bool = false, gave_before: Bool = true) -> Answer {
  var books = closed_parish()
  if not gave_before { books.gifts[0].donor = "Bo" }
  GroupedReplies.of(books, replies).final_answer(
    gift("G1", "Ann", 100, "leaflet"),
    is_later,
    unused_before: if is_later { 0 } else { 30 },
  )
}

fn split(up_to: Money, id: Str? = none) -> Reply {
  Reply { donor: "Ann", choice: :split("roof", up_to), gift: id }
}

fn as_final(reply: Reply) -> Reply { Reply { ..reply, is_final: true } }

test "a final reply takes the place of any ordinary one, for the gifts that it covers" {
  expect finally_about_g1([refund("Ann", "G1"), as_final(to_roof())]) == :chose(:transfer("roof"))
  expect finally_about_g1([refund("Ann"), as_final(to_roof("G2"))]) == :chose(:refund)
  expect finally_about_g1([refund("Ann"), as_final(refund("Ann")), as_final(to_roof())])
    == :disagreeing
}

test "an ordinary split has what's left of its limit, and a final one has its own" {
  expect finally_about_g1([split(50)]) == :chose(:split("roof", 20))
  expect finally_about_g1([split(10)]) == :chose(:split("roof", 0))
  expect finally_about_g1([split(50), as_final(split(10, "G1"))]) == :chose(:split("roof", 10))
}

test "splits that disagree still do, even if the first account could have used both up" {
  expect finally_about_g1([split(10), split(20)]) == :disagreeing
}

test "a split covers a later gift only if it names it" {
  expect finally_about_g1([split(50)], is_later: true) == :silent
  expect finally_about_g1([split(50), refund("Ann")], is_later: true) == :chose(:refund)
  expect finally_about_g1([split(50, "G1")], is_later: true) == :chose(:split("roof", 50))
}

test "if its donor gave before closing, an ordinary transfer has to name a later gift" {
  moved: Answer = :chose(:transfer("roof"))
  expect finally_about_g1([to_roof()], is_later: true) == :silent
  expect finally_about_g1([to_roof(), refund("Ann")], is_later: true) == :chose(:refund)
  expect finally_about_g1([each(to_roof("G1"), as_final(to_roof()))], is_later: true) == moved
  expect finally_about_g1([to_roof()], is_later: true, gave_before: false) == moved
}

test "nobody speaks for an anonymous gift" {
  anonymous = Gift { id: "G1", donor: none, amount: 100, wording: "leaflet" }
  expect answer_about(anonymous, [refund("", "G1")]) == :silent
}
