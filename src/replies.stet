// The replies that every kind of record shares.
import error
import format { Flat }
import json { Json }
import time
import server/http { Response }
import server/store
import ./records { Id }

// A record as it's sent, with its id beside its own fields.
pub data Entry<T> { id: Text, record: Flat<T> }
pub Entry<T: Json> is Json

pub fn entry<T: Copy + Owned>(id: Str, take record: T) -> Entry<T> {
  Entry { id, record: Flat(record) }
}

// The reply to a write, which is 201 if it added a record.
pub fn saved<T: Json + Copy + Owned>(id: Str, record: T, is_new: Bool) -> Response {
  http.json_of(if is_new { 201 } else { 200 }, entry(id, record))
}

// `field` is the place in the request's body that names a record which doesn't exist.
pub fn not_recorded(field: Str) -> error.Error {
  error.with_field(error.new(422, "It hasn't been recorded.", code: "not_recorded"), field)
}

// Fails unless every id in the body's list `field` is one of the rows.
pub fn check_recorded<T: Copy + Owned, By: store.Indexes<Text, T>>(
  field: Str,
  ids: [Id],
  rows: store.Table<Text, T, store.InMemory, By>,
) {
  if ids.find_where(id => not rows.has(id)) is some(at) { fail not_recorded("{field}[{at}]") }
}

// JSON takes years that RFC 3339 lacks. This fails if the body has such a time in `field`.
pub fn check_time(field: Str, sent: Moment?) {
  if sent is some(moment) and time.parse("{moment}") is none {
    fail error.with_field(error.bad_request("must be in the years 0 to 9999 in UTC"), field)
  }
}

// `field` is the place in the request's body that has the timestamp's time.
pub fn in_the_future(field: Str) -> error.Error {
  error.with_field(
    error.new(422, "It's more than 24 hours from now.", code: "in_the_future"),
    field,
  )
}

pub fn unchangeable() -> error.Error {
  error.conflict("It can't change. Record this under a new id.", code: "unchangeable")
}

pub fn in_use() -> error.Error { error.conflict("Other records refer to it.", code: "in_use") }

type PageSize = Int where 1 <= it <= 1000
pub data Paging is http.Query { from: Text = "", limit: PageSize = 100 }

pub data Page<T> { items: List<Entry<T>>, next: Text? }
pub Page<T: Json> is Json { writes_null = true }

pub fn page<T: Copy + Owned, By: store.Indexes<Text, T>>(
  rows: store.Table<Text, T, store.InMemory, By>,
  paging: Paging,
) -> Page<T> {
  found = rows.all().page(paging.from, paging.limit, (id, record) => entry(id, record))
  Page { items: found.items, next: found.next }
}
