# Notes

## Open questions
There are none.

## Rules that must always hold
1. A package counts as installable on a system only when it and all its required files, however deeply
   nested, are accepted on that system.
2. A recommended cutoff never leaves a known unauthorized signing valid. A recorded revocation that does
   always has that incident in `revocation_misses`.
3. The repair list misses nothing that a broken release needs, and has nothing that works as it is. Inner
   files always come before their containing package.
4. A printer model is reported as stranded on a system exactly when none of its releases installs there.
5. No impact, timeline or plan relies on a signing that another credential's recommended cutoff would shut
   out, if that credential has an incident.
6. A plan never signs with a credential that has an incident or a revocation.
7. No file is signed, and no step is made, only for a skipped model. Each stranded pair of any other model
   gets the same release, or the same reason, as it does without `skip`.
8. Once every step of a plan is recorded in order, with the plan's signing and an unused suffix, the same
   impact strands exactly the pairs in `unrescued`.
9. A step is recorded whole or not at all, even in a crash, and never changes an existing record. Its new
   release has the same date as its original.
10. No file is added with a timestamp more than 24 hours after now.
11. A record that the service has acknowledged isn't lost, and nothing that it refers to can vanish.
12. Only the one driver group can read the records. Its readers and editors all see every record, and only
    its editors can change them.

## Other rules

### Records
- An id has up to 100 letters, digits, dots, underscores and hyphens, and a path with any other gets 404.
  Ids, issuers and authorities are compared exactly, including their case.
- A name has up to 200 bytes, and a note 2,000. A file has up to 8 signings, a system 50 rows and 50
  authorities, and a list of ids 1,000, with no repeats. All files' `contains` and all releases' `models`
  have at most 1,000,000 entries together. A write over any quota gets 409.
- A time has to be in the years 0 to 9999 in UTC (400). It's kept to the microsecond.
- A file or an incident never changes. The same PUT again gets 200, and a different one 409. Other records
  are replaced by a PUT.
- A record can refer only to those that exist (422, with the `field`), and can't be deleted while another
  refers to it (409). So inner files are recorded first, and a package can't contain itself.
- A timestamp may be exactly 24 hours ahead. `in_the_future` comes after the other 422s and before any 409,
  so a different file under a taken id gets it too, and so does a step that's already recorded.
- A stored timestamp counts as it is, even if it's in the future. To correct the date that it gives a
  release, PUT a `released_at`.
- A recorded revocation only moves earlier, and outlasts a PUT of its credential. `DELETE` on it is for one
  that was recorded by mistake.
- A list's `from` has to be a page's `next`. Anything else, even an id, gets the first page.
- A query name that its route doesn't read gets 400, and so do a blank time in a query and a GET with a
  body. Skipping any of them would answer another question than the one that was asked.

### Cutoffs and what they break
- A signing made exactly at a cutoff or an expiry doesn't survive it.
- An incident counts from its evidence's time or from when it was recorded, whichever is earlier. Its
  timestamp counts even if no system lists that authority. Any later cutoff is too late for it, even if the
  credential had expired by then. Deleting it, as a false alarm, moves the recommendation back.
- If a timestamp authority is itself broken into, take it out of the systems' tables.
- A proposed cutoff never lifts an earlier recorded revocation.
- An impact's `at` can't be before its cutoff (400), since the revocation would look harmless.
- `other_cutoffs` has a credential with an incident even if it has signed nothing, or is already revoked. As
  with a recorded revocation, its signings with no trusted timestamp still count at an `at` before its cutoff.
- An answer includes what's broken for another reason than the cutoff. An impact only marks whether it works
  today, which is now, whatever `at` says. So what `other_cutoffs` break, or another credential's expiry
  before `at`, looks like this cutoff's doing.
- A model that has no release for one of its systems is reported as stranded there, with nothing to sign.
- The repair list covers every broken release, including old ones whose models have another driver. Delete a
  release that's no longer offered.

### Plans
- A plan's `signed_at` may be after its `at`. A revocation makes `with` unsafe even if it's in the future.
- One system that lists a plan's `authority` is enough. On the others, the new signing has no timestamp.
- A `skip` with a model that isn't recorded gets its 422 after any 400 or 404, and before `with` is checked.
- A skipped model never adds a system to a step, even if no more files would have to be signed for it. If it
  gets a driver anyway, it counts toward the order of the steps like any other pair.
- A step has no `files` if earlier steps sign all that it needs. It still has to be recorded.
- A plan only orders a file before the packages that are rebuilt with its copy. A package in an earlier step
  may keep the original, inside a file that isn't signed again.

### Recording a step
- A step's refusals come in the order 400, 404, 422, 409. It gets 201 if it adds any record at all.
- A file that's taken for a needed copy may have been signed at another time, or recorded by hand.
- A copy's `contains` keeps the original's order. If the original has both a file in `after` and that file's
  copy, the new package has the copy once.
- A repeat of a step whose release has no `released_at` gets 200, and the release stays undated. If the step
  would add a file too, it gets 409.
- Changing a release's date doesn't change its reissues'. Repeating an earlier step for it then gets 409.
