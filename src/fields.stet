// The kinds of value that people type in, with their limits.
import time { Date }
import unicode
import server/owned

pub type Name = Text
  where it.char_count() <= 200 and not unicode.trim(it).is_empty(), "needs 1 to 200 characters"

// A credit line, a donor's condition or a reason.
pub type Wording = Text
  where it.char_count() <= 1000 and not unicode.trim(it).is_empty(), "needs 1 to 1000 characters"

pub type Description = Text where it.char_count() <= 4000, "can have at most 4000 characters"

// A gift's number begins with its year, so a slip such as 0227 would stay in it for good.
pub type Day = Date where it.year >= 1000, "needs a year of four digits"

// A list's `after` and `limit`, from the query string.
pub type Paging = owned.Wanted<100>

// The register's days are those of UTC.
pub fn today() -> Date { time.date(Clock.now()) }
