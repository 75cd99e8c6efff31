# Notes

## Open questions
SPEC.md is a short brief. These are the answers that the service gives until the owner says otherwise.

1. **Does a signing made exactly at the cutoff survive?** No. Only one with a trusted time strictly
   before the cutoff does. Expiry works the same way.
2. **Does every operating system honor a revocation?** The service assumes so. No cutoff can protect
   a machine that never checks.
3. **Can a timestamp be backdated?** The service assumes not. If a timestamp authority is itself
   broken into, take it out of the systems' tables.
4. **Should an answer include what is already broken for another reason?** It does, and marks it.
   Otherwise the list for signing again could be followed to its end and still leave a model stranded.
   The mark only says whether it works today. So what breaks before `at` for another reason, such as
   another credential's expiry, looks like this cutoff's doing. A second mark could tell them apart.
5. **Who may use the service?** One driver group, whose editors and readers all see every record.
6. **Should the timeline reach into the future by default?** It stops at now, and needs a later `at`
   for a later cutoff. So if its `recommended` cutoff is a future expiry, it doesn't show what that
   loses. `at` could default to that cutoff, as an impact's does, but then the files that have no
   timestamp would count as lost `regardless`, which hides what revoking today would cost.

## Rules that must always hold
1. A package counts as installable on a system only when it and all its required files, however
   deeply nested, are accepted on that system.
2. A recommended cutoff never leaves a known unauthorized signing valid.
3. Inner files always come before their containing package in the repair list.
4. A printer model is reported as stranded on a system exactly when none of its releases installs there.
5. The repair list misses nothing that a broken release needs, and has nothing that works as it is.
6. A record that the service has acknowledged isn't lost, and nothing that it refers to can vanish.
7. Only the group can read the records, and only its editors can change them.

## Other rules
- A file or an incident never changes. The same PUT again gets 200, and a different one 409. Other
  records are replaced by a PUT.
- A record can refer only to those that exist (422, with the `field`), and can't be deleted while another
  refers to it (409). So inner files are recorded first, and a package can't contain itself.
- A recorded revocation only moves earlier, and outlasts a PUT of its credential. `DELETE` on it is for
  one that was recorded by mistake. It's a record of what the issuer did, so it's accepted even if it's
  later than the recommended cutoff.
- A proposed cutoff never lifts an earlier recorded revocation.
- A cutoff that's after an incident's time is called unsafe, even if the credential had expired by then.
- An incident counts from its evidence's time or from when it was recorded, whichever is earlier. Its
  timestamp counts even if no system lists that authority. Deleting it, as a false alarm, moves the
  recommendation back.
- An impact's `at` can't be before its cutoff (400), since the revocation would look harmless.
- A query name that its route doesn't read gets 400, and so do a blank `cutoff` or `at` and a GET with a
  body. Skipping any of them would answer another question than the one that was asked.
- An impact's "today" is now, with the credential left as it is, whatever `at` says.
- The repair list covers every broken release, including old ones whose models have another driver. Delete
  a release that's no longer offered.
- A model that has no release for one of its systems is reported as stranded there, with nothing to sign.
- A list's `from` has to be a page's `next`. Anything else, even an id, gets the first page.
- A time has to be in the years 0 to 9999 in UTC (400). It's kept to the microsecond.
- Ids, issuers and authorities are compared exactly, including their case.
- An id has up to 100 letters, digits, dots, underscores and hyphens, and a path with any other gets 404.
  A name has up to 200 bytes, and a note 2,000. A file has up to 8 signings, a system 50 rows and 50
  authorities, and a list of ids 1,000, with no repeats.
- All files' `contains` and all releases' `models` have at most 1,000,000 entries together. A write over
  any quota gets 409.
