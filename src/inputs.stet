// Inputs that several routes read.
import server/http
import server/owned

pub type Name = Text
  where it.char_count() <= 100 and not it.is_blank(), "must have 1 to 100 characters"

// A list's `after` and `limit`, from the query string.
pub type Paging = owned.Wanted<100>

pub data SentWith is http.Header { idempotency_key: Text }
