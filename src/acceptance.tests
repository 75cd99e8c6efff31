import ./records { Accepted }
import ./samples { credential, day, signing, system }

test "a trusted timestamp outlasts the credential, if it's from the credential's life" {
  for (stamped, is_accepted) in [(9, false), (10, true), (99, true), (100, false)] {
    expect accepts(system(), credential(), signing("old", stamped), day(500)) == is_accepted
  }
}

test "a signing with no timestamp expires with its credential" {
  expect accepts(system(), credential(), signing("old", none), day(99))
  expect not accepts(system(), credential(), signing("old", none), day(100))
}

test "a timestamp from an authority that the system doesn't list counts as none" {
  wary = System { ..system(), timestamp_authorities: ["Another"] }
  expect accepts(wary, credential(), signing("old", 20), day(99))
  expect not accepts(wary, credential(), signing("old", 20), day(100))
}

test "a revocation spares only what was timestamped before its cutoff" {
  revoked = Credential { ..credential(), revoked_from: day(50) }
  expect accepts(system(), revoked, signing("old", 49), day(60))
  expect not accepts(system(), revoked, signing("old", 50), day(60))
  expect not accepts(system(), revoked, signing("old", none), day(60))
}

test "the issuer and the digest have to be in one row of the system's table" {
  rows: List<Accepted> = [
    Accepted { issuer: "Root CA", digest: :sha1 },
    Accepted { issuer: "Other CA", digest: :sha256 },
  ]

  mixed = System { ..system(), accepts: rows }
  expect not accepts(mixed, credential(), signing("old", 20), day(60))
  expect accepts(mixed, credential(), Signing { ..signing("old", 20), digest: :sha1 }, day(60))
}

test "a retired row accepts only what was signed before it was retired" {
  row = Accepted { issuer: "Root CA", digest: :sha256, signed_before: day(30) }
  strict = System { ..system(), accepts: [row] }
  expect accepts(strict, credential(), signing("old", 29), day(60))
  expect not accepts(strict, credential(), signing("old", 30), day(60))
  expect not accepts(strict, credential(), signing("old", none), day(60))
}
