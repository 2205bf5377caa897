// Works out how short each purpose is, given what's transferred to it.
import ./books { Books }
import ./money { Money }
import ./sharing { Offer }
import ./usage { Usage, offer_for_work }

// What each purpose needs in one account, and the gifts and pledges that pay for that. No reply
// changes it. The offers are combined, so that it's quick to ask about many sets of transfers.
pub type Budget { pub readonly needs: List<Money>, offers: List<Offer> }

pub fn Budget.new(needs: [Money], offers: [Offer]) -> Budget {
  Budget { needs, offers: sharing.combined(offers) }
}

// Until the appeal is finished, the work has its reserved gifts and all that's pledged.
pub fn Budget.at_closing(books: Books, used: Usage) -> Budget {
  Budget.new(
    used.purposes.map(purpose => purpose.needed),
    reserved_offers(books, used) + pledged_offers(books),
  )
}

// `moved` has the total that's transferred to each purpose. Canceled work and funds need nothing,
// so they're never short.
pub fn Budget.shortfalls(self, moved: [Money]) -> List<Money> {
  claim result.size == @needs.size and every at, need in @needs { result[at] <= need }

  covered = sharing.coverage(@needs, @offers + moved_offers(moved))
  List.filled_by(@needs.size, at => @needs[at] - covered[at])
}

pub fn reserved_offers(books: Books, used: Usage) -> List<Offer> {
  List.filled_by(books.gifts.size, at => {
    offer_for_work(books, books.gifts[at].wording, used.gifts[at].reserved)
  })
}

pub fn pledged_offers(books: Books) -> List<Offer> {
  books.pledges.map(pledge => offer_for_work(books, pledge.wording, pledge.amount))
}

pub fn moved_offers(moved: [Money]) -> List<Offer> {
  List.filled_by(moved.size, at => Offer { amount: moved[at], payable: [at] })
}
