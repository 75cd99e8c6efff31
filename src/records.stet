// The records that the service holds. Each is stored, and sent as JSON, in the same shape.
import json { Json }

const id_characters = ascii_set_where(c => c is 'a'..='z' | 'A'..='Z' | '0'..='9' | '.' | '_' | '-')

// The caller chooses each record's id, such as a thumbprint or a file's name and version.
pub type Id = Text
  where 1 <= it.size <= 100 and it.bytes.all(c => id_characters.has(c)),
    "must be 1 to 100 letters, digits, dots, underscores or hyphens"

pub type Ids = List<Id>
  where it.size <= 1000 and Set.of(it).size == it.size,
    "must have at most 1000 ids, with no repeats"

// Unlike `has` on a list of Ids, this can be asked of any text.
pub spec fn names(ids: [Text], id: Text) -> Bool { ids.has(id) }

pub type Label = Text where not it.is_blank() and it.size <= 200, "must be 1 to 200 bytes of text"

// A code signing certificate. It covers signings from `valid_from` up to, but not at, `expires_at`.
// `revoked_from` is the cutoff of a revocation that its issuer has published.
pub data Credential {
  issuer: Label,
  valid_from: Moment,
  expires_at: Moment,
  revoked_from: Moment? = none,
} where valid_from < expires_at

pub Credential is Json

pub type Digest = md5 | sha1 | sha256 | sha384 | sha512

// A row of a system's table, which accepts signings with this digest by this issuer's credentials.
// `signed_before` is for a digest or an issuer that the system has retired.
pub data Accepted { issuer: Label, digest: Digest, signed_before: Moment? = none }

pub type AcceptedRows = List<Accepted> where it.size <= 50, "must have at most 50 rows"
pub type Authorities = List<Label> where it.size <= 50, "must have at most 50 names"

// An operating system. It takes no notice of a timestamp from an authority that isn't listed.
pub data System { accepts: AcceptedRows, timestamp_authorities: Authorities }
pub System is Json

// An authority's record of when a signing was made.
pub data Timestamp { authority: Label, time: Moment }

pub data Signing { credential: Id, digest: Digest, timestamp: Timestamp? = none }
pub type Signings = List<Signing> where it.size <= 8, "must have at most 8 signings"

// A day's grace allows for clocks and time zones that differ.
pub fn Signing.is_in_the_future(self, now: Moment) -> Bool {
  @timestamp is some(stamp) and stamp.time > now + 24h
}

// A file that has to be signed. `contains` lists the files that it requires, which makes it a
// package. `level` is 0 if there are none, and otherwise one more than the highest of theirs.
pub data File { signings: Signings, contains: Ids, level: Size }
pub File is Json

// A printer model, which needs a driver on each of `systems`.
pub data Model { name: Label, systems: Ids }
pub Model is Json

// A package that's offered as the driver for each of `models` on each of `systems`.
pub data Release { package: Id, models: Ids, systems: Ids, released_at: Moment? = none }
pub Release is Json

const start_of_year_0 = Moment.from_seconds(-62_167_219_200)

// A release's date, which says how new it is. `signings` are those of its package itself.
pub fn release_date(released_at: Moment?, signings: [Signing]) -> Moment {
  claim if released_at is some(given) {
    result == given
  } else if every signing in signings { signing.timestamp is none } {
    result == start_of_year_0
  } else {
    (any signing in signings { signing.timestamp?.time == result }) and every signing in signings {
      if signing.timestamp is some(stamp) { stamp.time <= result }
    }
  }

  released_at
    else signings.filter_map(signing => signing.timestamp?.time).max()
    else start_of_year_0
}

// A signing that the group didn't make. It needn't be on a file that's recorded here.
pub data UnauthorizedSigning { timestamp: Timestamp? = none }

// The earliest time at which someone else may have had the key.
pub data SuspectedTheft { since: Moment }

pub type Evidence = unauthorized_signing(UnauthorizedSigning) | suspected_theft(SuspectedTheft)
pub Evidence is Json { tag = :member("kind") }

pub type Note = Text where it.size <= 2000, "must be at most 2000 bytes"

pub data Incident { credential: Id, evidence: Evidence, note: Note, reported_at: Moment }
pub Incident is Json
