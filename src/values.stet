// The values that requests carry. Their ranges are checked as a request is read, and are far above
// what a newsstand needs.
import time { Date }
import server/owned

pub const max_copies = 100_000

pub type Copies = Int where 0 <= it <= max_copies

// A quantity grows with sales, and a total with the number of shops, so neither has that limit.
pub type Count = Int where it >= 0

pub type Name = Text where 1 <= it.char_count() <= 100
pub type Money = Decimal(2)
pub type Price = Money where 0 <= it <= 100_000

// Postgres has no year 0.
pub type Day = Date where it.year >= 1

// A list's `after` and `limit`, from the query string.
pub type Paging = owned.Wanted<100>
