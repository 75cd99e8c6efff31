# Notes

## Open questions
There are none.

## Rules that must always hold
1. A package counts as installable on a system only when it and all its required files, however deeply
   nested, are accepted on that system.
2. A recommended cutoff never leaves a known unauthorized signing valid. A recorded revocation that does
   always has that incident in `revocation_misses`.
3. The repair list misses nothing that a broken release needs, and has nothing that works as it is. Inner
   files always come before their containing package.
4. A printer model is reported as stranded on a system exactly when none of its releases installs there.
5. No impact, timeline or plan relies on a signing that another credential's recommended cutoff would shut
   out, if that credential has an incident.
6. A plan never signs with a credential that has an incident or a revocation.
7. No file is signed, and no step is made, only for a skipped model. Each stranded pair of any other model
   gets the same release, or the same reason, as it does without `skip`.
8. Once every step of a plan is recorded in order, with the plan's signing and an unused suffix, the same
   impact strands exactly the pairs in `unrescued`.
9. A step is recorded whole or not at all, even in a crash, and never changes an existing record. Its new
   release has the same date as its original.
10. No file is added with a timestamp more than 24 hours after now.
11. A record that the service has acknowledged isn't lost, and nothing that it refers to can vanish.
12. Only the one driver group can read the records. Its readers and editors all see every record, and only
    its editors can change them.

## Other rules

### Records
- An id is made of letters, digits, dots, underscores and hyphens, and a path with any other gets 404. Ids,
  issuers and authorities are compared exactly, including their case.
- A digest is `md5`, `sha1`, `sha256`, `sha384` or `sha512`. A system's row matches a signing that has its
  issuer and digest, and whose time is before the row's `signed_before`, if it has one.
- A name has up to 200 bytes, and a note 2,000. A file has up to 8 signings, a system 50 rows and 50
  authorities, and a list of ids 1,000, with no repeats. All files' `contains` and all releases' `models`
  have at most 1,000,000 entries together. A write over any quota gets 409.
- A time has to be in the years 0 to 9999 in UTC (400). It's kept to the microsecond.
- A file or an incident never changes. The same PUT again gets 200, and a different one 409. Other records
  are replaced by a PUT.
- A record can refer only to those that exist (422, with the `field`), and can't be deleted while another
  refers to it (409). So inner files are recorded first, and a package can't contain itself.
- A new file or any step that's stamped more than 24 hours after now gets 422 `in_the_future`, with that
  time's `field`. That comes after the other 422s and before any 409, so a different file under a taken id
  gets it too, and so does a step that's already recorded.
- A stored file that's stamped in the future stays, its timestamp counts as it is, and the same PUT of it
  gets 200. An incident's times, a `released_at` and a plan's `signed_at` may be in the future.
- A release's date is its `released_at`, or else the latest timestamp on its package itself, from any
  authority, or else 0000-01-01T00:00:00Z. To correct it, PUT a `released_at`.
- A recorded revocation only moves earlier, and outlasts a PUT of its credential. `DELETE` on it is for one
  that was recorded by mistake.

### Queries
- A time in a query may be a date, which means its start in UTC. A time's `+` has to be written as `%2B`.
- A query name that its route doesn't read gets 400, and so do a blank time in a query and a GET with a
  body. Skipping any of them would answer another question than the one that was asked.
- A list's `limit` is 1 to 1,000 (400), and defaults to 100. Its `from` has to be a page's `next`. Anything
  else, even an id, gets the first page.
- In an impact or a plan, `cutoff` defaults to the recommended one, and `at` to now or the cutoff, whichever
  is later. It's refused if the credential isn't recorded (404), or if `at` is before the cutoff (400), since
  the revocation would look harmless.

### Cutoffs and what they break
- A signing made exactly at a cutoff or an expiry doesn't survive it.
- An incident counts from its evidence's time or from when it was recorded, whichever is earlier. Its
  timestamp counts even if no system lists that authority. Any later cutoff is too late for it, even if the
  credential had expired by then. Deleting it, as a false alarm, moves the recommendation back.
- If a timestamp authority is itself broken into, take it out of the systems' tables.
- A recommendation's `basis` is `expiry`, `revocation` or `incident`, and a tie goes to the first of those.
  Of incidents that tie, it names the id that sorts first. A timeline's `recommended` is the same.
- A recommendation has `revocation_misses` too, which includes incidents that were recorded after the
  revocation. That and `incidents_not_covered` are sorted by id.
- A proposed cutoff never lifts an earlier recorded revocation.
- `other_cutoffs` has a `credential` and its `cutoff`, sorted by credential, even for one that has signed
  nothing or is already revoked. As with a recorded revocation, its signings with no trusted timestamp still
  count at an `at` before its cutoff.
- An answer includes what's broken for another reason than the cutoff. An impact only marks whether it works
  today, which is now, whatever `at` says. So what `other_cutoffs` break, or another credential's expiry
  before `at`, looks like this cutoff's doing.
- A model that has no release for one of its systems is reported as stranded there, with nothing to sign.
- The repair list covers old releases too, even if their models have another driver.
- A timeline's steps go from the latest cutoff to the earliest.

### Plans
- A plan supposes a new signing by `with`, timestamped by `authority` at `signed_at`, which defaults to now
  and may be after `at`. `with` may be the credential in question, whose cutoff then applies to that signing.
- A `skip` that's blank, or has a malformed or repeated id or too many, gets 400. Nothing is remembered for
  the next question.
- After any 400 or 404, a plan's refusals come in this order: 422 for a skipped model that isn't recorded,
  422 for a `with` that isn't, 409 `unsafe_replacement` if `with` has an incident or a revocation, even a
  future one, and 422 `unknown_authority` if no system lists the `authority`.
- On a system that doesn't list the `authority`, the new signing counts as having no timestamp. Files, steps
  and incidents may name any authority.
- A stranded pair of model and system is `unrescued` as `no_release`, or else as `not_accepted`, or else as
  `skipped`. Pairs are sorted by model, and then by system.
- A pair's newest release is the one with the latest date that's offered for it. A tie goes to the id that
  sorts last. Steps with more `rescues` come first, and then they go by id.
- The steps, their systems and their files are chosen for the models that aren't skipped, so a skipped one
  never adds a system, even if no more files would have to be signed for it. It's rescued anyway if a step
  has its system and a release that's offered for it. It's then in the newest such release's `rescues`, and
  counts toward the order of the steps.
- A plan signs each file that is, or is inside, a step's package and doesn't install on one of that step's
  systems. `after` has the plan's files that are directly inside it. A file is in the first step whose
  package is that file or reaches it through `after`. So a package in an earlier step may keep the original,
  inside a file that isn't signed again.
- A step has no `files` if earlier steps sign all that it needs. It still has to be recorded.

### Recording a step
- Each file is copied under its id plus the suffix, with the step's signing alone. A copy contains the copies
  of the files in its `after` and the originals of the rest, in the original's order. If the original has
  both such a file and its copy, the new package has the copy once.
- The new release has its original's id plus the suffix, the package's copy, the same models, the step's
  systems, and the original's date as its `released_at`. The original stays.
- A step gets 201 if it adds any record, and 200 if all of them already exist, exactly so. A release with no
  `released_at` counts as such, and stays undated, but only if the step adds no file. Otherwise it's a 409.
- Changing a release's date doesn't change its reissues'. Repeating an earlier step for it then gets 409.
- A file that's taken for a needed copy may have been signed at another time, or recorded by hand.
- A step's refusals come in this order:
  1. 400 if the suffix is empty, a file is repeated, or a new id isn't valid.
  2. 404 if the release isn't recorded.
  3. 422, with the `field`. It's `not_recorded` if the credential isn't recorded, or a needed copy is neither
     recorded nor earlier in `files`. It's `not_in_release` if a file isn't the package or inside it, an
     `after` isn't directly inside its file, or the release isn't offered on a system.
  4. 409 if a different file or release has one of the new ids (`unchangeable`), or a quota is full.
