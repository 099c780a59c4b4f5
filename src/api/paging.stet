// Lists are sent a page at a time.
import json { Json }
import time { Timestamp }
import server/http
import ../junction { Time }
import ./times

pub type PageSize = Int where 1 <= it <= 200

// `from` is the `next` of the page before.
pub data Wanted is http.Query { from: Text = "", limit: PageSize = 50 }

// The same, for a list that's in order of time.
pub data WantedSince is http.Query { since: Timestamp?, from: Text = "", limit: PageSize = 50 }

pub fn WantedSince.earliest(self) -> Time {
  if @since is some(since) { times.from_field("since", since) } else { 0 }
}

pub data Page<T> { items: List<T>, next: Text? }
pub Page<T: Json> is Json { writes_null = true }
