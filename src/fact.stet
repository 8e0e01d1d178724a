// The two things that have to outlive an owner. They travel the same way: a save carries one to the
// keepers, they keep it, and a promise carries it on to the next owner. So the claims speak of both
// at once, and one proof covers the pause rule and the link rule (src/cluster.stet).
import ./book { Book }
import ./sites { Url }

pub spec type Fact =
  | quiet_until(Int)  // No new owner may send the site a request before this time.
  | link(Url)

// Whether it's part of a book and a wait that ends at `until`.
pub spec fn Fact.is_in(self, book: Book, until: Int) -> Bool {
  match self {
    :quiet_until(time) => time <= until
    :link(url) => book.has(url)
  }
}
