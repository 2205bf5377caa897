// The first account is worked out from the books as they were closed. This puts the gifts and
// pledges that came after that back among its outcomes.
import time
import ./books { Books }
import ./terms/closing { is_later }

// Returns an outcome for each of the `entries`, in order. `counted` has the outcomes of those up to
// the closing day, and `later_outcome` makes one for each of the rest. Only the claims need
// `entry_of`.
pub fn put_back<Entry: Equal, Outcome: Copy + Equal>(
  books: Books,
  entries: [Entry],
  counted: [Outcome],
  date_of: fn(Entry) -> time.Date?,
  entry_of: fn(Outcome) -> Entry,
  later_outcome: fn(Entry) -> Outcome,
) -> List<Outcome> {
  proved require counted.map(entry_of) == entries.filter(each => not is_later(date_of(each), books))
  claim result.map(entry_of) == entries
  claim result.filter(each => not is_later(date_of(entry_of(each)), books)) == counted
  claim every at, each in result {
    if is_later(date_of(entries[at]), books) {
      each == later_outcome(entries[at])
    } else {
      counted.has(each)
    }
  }

  var outcomes = List<Outcome>(), next = 0
  for at, entry in entries {
    invariant next == entries[..at].filter(each => not is_later(date_of(each), books)).size
    invariant outcomes.map(entry_of) == entries[..at]
    invariant outcomes.filter(each => not is_later(date_of(entry_of(each)), books))
      == counted[..next]

    if books.is_after_closing(date_of(entry)) {
      outcomes.push(later_outcome(entry))
    } else {
      outcomes.push(counted[next])
      next += 1
    }
  }

  outcomes
}
