# Withdrawing a release credential

An HTTP service that tracks which signing credentials vouch for which printer drivers. When one
expires or may have been stolen, it recommends a cutoff, shows what would stop installing at that or
any other cutoff, and lists the files to sign again. It also plans the rescue of the printer models that
are left without a driver, and records each step. It holds only records, and never keys or files.

## Running it

    stet build
    EDITOR_TOKENS=ann:[REDACTED] tmp/main

It listens on 127.0.0.1:8080 (`HOST`, `PORT`) and keeps its records in data/ (`DATA`). `EDITOR_TOKENS`
and the optional `READER_TOKENS` are lists of `name:token`, with commas between. Editors may change
records, and readers may only ask. Behind a host name, set `HOSTS` to it.

## An example

A driver from May 2024 is inside an installer, and malware turns up that was signed that March.

```sh
api() { curl -sS -X "$1" "127.0.0.1:8080$2" -H 'Authorization: Bearer [REDACTED]' ${3:+--json "$3"}; echo; }
signed='[{"credential": "2020", "digest": "sha256", "timestamp": {"authority": "Clock Co", "time": "2024-05-01T00:00:00Z"}}]'

api PUT /credentials/2020 '{"issuer": "Root CA", "valid_from": "2020-01-01T00:00:00Z", "expires_at": "2030-01-01T00:00:00Z"}'
api PUT /systems/win11 '{"accepts": [{"issuer": "Root CA", "digest": "sha256"}], "timestamp_authorities": ["Clock Co"]}'
api PUT /models/laser-9 '{"name": "Laser 9", "systems": ["win11"]}'
api PUT /files/laser-1.sys '{"signings": '"$signed"'}'
api PUT /files/setup-1.exe '{"signings": '"$signed"', "contains": ["laser-1.sys"]}'
api PUT /releases/1.0 '{"package": "setup-1.exe", "models": ["laser-9"], "systems": ["win11"]}'
api PUT /incidents/malware '{"credential": "2020", "evidence": {"kind": "unauthorized_signing", "timestamp": {"authority": "Clock Co", "time": "2024-03-01T00:00:00Z"}}}'

api GET /credentials/2020/timeline
api GET '/credentials/2020/impact?at=2027-01-08'
```

The last line answers for the recommended cutoff:

```json
{
  "cutoff": "2024-03-01T00:00:00.000Z",
  "at": "2027-01-08T00:00:00.000Z",
  "incidents_not_covered": [],
  "other_cutoffs": [],
  "stranded_models": [{"model": "laser-9", "system": "win11", "has_driver_today": true}],
  "broken_releases": [{"release": "1.0", "system": "win11", "installs_today": true}],
  "repairs": [
    {"file": "laser-1.sys", "fails_on": ["win11"], "after": []},
    {"file": "setup-1.exe", "fails_on": ["win11"], "after": ["laser-1.sys"]}
  ]
}
```

Sign the files in that order, record each under a new id, and point the release at the new package. To
sign only what gives each model a driver, and record it a release at a time, see Rescues below.

## Records

Each kind has `PUT`, `GET` and `DELETE /KIND/ID`, and `GET /KIND?limit=100&from=NEXT` lists it. You
choose the ids. Times are RFC 3339, and `?` marks what's optional.

| Kind | Body | Quota |
|-|-|-|
| credentials | `issuer`, `valid_from`, `expires_at` | 1,000 |
| systems | `accepts`: rows of `issuer`, `digest`, `signed_before`?; `timestamp_authorities` | 50 |
| files | `signings`: each a `credential`, `digest`, `timestamp`?; `contains`?: the files that it requires | 100,000 |
| models | `name`; `systems` on which it needs a driver | 5,000 |
| releases | `package`, which is a file; the `models` and `systems` that it's offered for; `released_at`? | 10,000 |
| incidents | `credential`, `note`?, `evidence`: `{"kind": "unauthorized_signing", "timestamp"?}` or `{"kind": "suspected_theft", "since"}` | 10,000 |

A digest is `md5`, `sha1`, `sha256`, `sha384` or `sha512`. Record only files that have to be signed.
Once an issuer has revoked a credential, send `PUT /credentials/ID/revocation` with its `cutoff`. It's
recorded even if it's too late, so look at the reply's `revocation_misses`. That has the sorted ids of the
credential's incidents that the revocation comes too late for, as an impact judges that.

A new file with a timestamp more than 24 hours after now gets 422 `in_the_future`, with that time's `field`.
One that's already stored stays, and the same PUT of it still gets 200. An incident's times, a `released_at`
and a plan's `signed_at` may be in the future.

A release's date is its `released_at`, or else the latest timestamp on its package itself, from any
authority, or else 0000-01-01T00:00:00Z. A reissue that was recorded before there was a `released_at` has
none, and so looks as new as its signing. Date it by hand, with a PUT that gives it its original's date.

A system takes a signing's time from its timestamp if it lists that authority, and otherwise uses the
time of installing. It accepts the signing if that time is within the credential's life and before any
cutoff, and a row of its table matches. It accepts a file if it accepts any of the file's signings.

## Questions

None of these changes anything. `cutoff`, and `at`, the time of installing, may be a time or a date,
which means its start in UTC. In a URL, write a time's `+` as `%2B`.

| `GET /credentials/ID/…` | Answer |
|-|-|
| `coverage` | The files that it has signed, and the releases and models that have them inside |
| `recommendation` | The latest safe `cutoff`, and its `basis`: `expiry`, `revocation` or an `incident`. It also has `revocation_misses`, which includes incidents that were recorded after the revocation, and is empty if there's no revocation. A timeline's `recommended` is the same |
| `impact?cutoff=…&at=…` | As above. `cutoff` defaults to the recommended one, and `at` to now or the cutoff, whichever is later. A cutoff is unsafe if it has `incidents_not_covered` |
| `rescue?with=…&digest=…&authority=…` | A plan, as under Rescues. It also takes `signed_at`, `skip`, and an impact's `cutoff` and `at` |
| `timeline?at=…` | Every cutoff up to `at`, which defaults to now. A cutoff loses what's in `regardless`, and in each of the `steps` at or after it. For a cutoff after `at`, even the `recommended` one, ask again with a later `at` |

An impact, a timeline and a plan suppose that every other credential with an incident is revoked from its
own recommended cutoff. Each lists them in `other_cutoffs`, as `credential` and `cutoff`, sorted by
credential. `has_driver_today` and `installs_today` go by the recorded revocations alone.

With the quotas for systems, files, models and releases full, an impact took about 2.5 s and the server
0.8 GB, and a plan took 1.5 s. With every id and table at its longest too, an impact took 70 s and 4.5 GB,
and a plan 35 s.

## Rescues

A plan supposes a new signing by the credential `with`, timestamped by `authority` at `signed_at`, which
is a time or a date and defaults to now. `with` may be the credential in question, whose cutoff then
applies to the new signing too. It gets 422 if it isn't recorded, and 409 `unsafe_replacement` if it has
an incident or a revocation. If nothing else is wrong, an `authority` that no system lists gets 422
`unknown_authority`. Files, steps and incidents may name any authority. To go on with the example:

```sh
api PUT /credentials/2027 '{"issuer": "Root CA", "valid_from": "2027-01-01T00:00:00Z", "expires_at": "2037-01-01T00:00:00Z"}'
api GET '/credentials/2020/rescue?with=2027&digest=sha256&authority=Clock%20Co&signed_at=2027-01-08&at=2027-01-08'
```

```json
{
  "cutoff": "2024-03-01T00:00:00.000Z",
  "at": "2027-01-08T00:00:00.000Z",
  "incidents_not_covered": [],
  "other_cutoffs": [],
  "steps": [{
    "release": "1.0",
    "rescues": [{"model": "laser-9", "system": "win11"}],
    "systems": ["win11"],
    "files": [{"file": "laser-1.sys", "after": []}, {"file": "setup-1.exe", "after": ["laser-1.sys"]}]
  }],
  "unrescued": []
}
```

- A stranded pair of model and system is `unrescued`, with a `reason`, if it has `no_release`, or else if
  the new signing is `not_accepted` there. Pairs are sorted by model, and then by system.
- Any other is rescued by the newest release that's offered for it, which is the one with the latest date.
  A tie goes to the id that sorts last.
- Each such release is one step. Those with more `rescues` come first, and then they go by id.
- The plan signs each file that is, or is inside, a step's package and doesn't install on one of that
  step's systems. `after` has the plan's files that are directly inside it. A file is in the first step
  whose package is that file or reaches it through `after`, and follows everything in its `after`.

To leave some models for later, add `skip`, with 1 to 200 of their ids, as in `&skip=laser-7,laser-8`. A
blank list, a malformed or repeated id, or too many gets 400, and a model that isn't recorded gets 422.
Nothing is remembered for the next question.

- The steps, their systems and their files are chosen for the other models alone. A file that's still
  needed goes in the first remaining step that reaches it.
- A skipped model's pair is `unrescued` as `skipped`, unless `no_release` or `not_accepted` applies.
- But it gets a driver anyway if a remaining step has its system, and a release that's offered for it.
  It's then in the `rescues` of the newest such release's step, and isn't `unrescued`.
- That may be an older release than its own newest. Once an older release serves a skipped model, the model
  isn't stranded, so no later plan offers it the newer one.

Once a step's files are signed, an editor sends its `systems` and `files`, with the real signing:

```sh
api POST /releases/1.0/reissue '{"suffix": "-r1", "systems": ["win11"],
  "signing": {"credential": "2027", "digest": "sha256", "timestamp": {"authority": "Clock Co", "time": "2027-01-08T00:00:00Z"}},
  "files": [{"file": "laser-1.sys", "after": []}, {"file": "setup-1.exe", "after": ["laser-1.sys"]}]}'
```

Each file is copied under its id plus the suffix, with that signing alone. A copy contains the copies of
the files in its `after`, and the originals of the rest. The reply is a new release, `1.0-r1`, with the
package's copy, the same models, those systems, and the old release's date as its `released_at`. The old
release stays. Send the steps in order, and all with the same suffix. There are two limits:

- Each plan needs a suffix that hasn't been used before. A file that's already recorded under a needed
  copy's id is taken for that copy, so an old suffix can put an unrelated file in a package.
- An id that's too long for the suffix has to be reissued by hand, with PUTs. An id has at most 100
  characters, and a step that would make a longer one gets 400.

| Status | When |
|-|-|
| 201, 200 | It's recorded. 200 means that all of its records already existed, exactly so, though its release may lack a `released_at` |
| 400 | The suffix is empty, a file is repeated, or a new id isn't valid |
| 422, with the `field` | The credential isn't recorded, or a needed copy is neither recorded nor earlier in `files` (`not_recorded`). A file isn't the package or inside it, an `after` isn't directly inside its file, or the release isn't offered on a system (`not_in_release`). Failing those, the timestamp is more than 24 hours after now (`in_the_future`) |
| 409 | A different file or release has one of the new ids (`unchangeable`), or a quota is full |

The body may have 64 MiB, which fits the largest step that the quotas allow. That has 50,000 files, and
took 1 to 4 s, during which other writes wait.

## What's proved, and what's tested

Proved of the answers, for any stored records. src/meaning.stet defines the terms.
- A system accepts a signing exactly as described under Records, including its table's issuers,
  digests and `signed_before`.
- A package counts as installable on a system exactly when it and all its required files, at any
  depth, are accepted there.
- With a credential revoked from its recommended cutoff, no system accepts any of its recorded
  unauthorized signings, at any time after the signing was reported. That cutoff is the earliest of the
  expiry, a recorded revocation and the incidents' times.
- `incidents_not_covered` has exactly the credential's incidents that a cutoff comes too late for, so it's
  empty for the recommended cutoff. Each recorded unauthorized signing that it leaves out is shut out in
  the same way.
- `revocation_misses` has exactly the incidents that the recorded revocation comes too late for. A recorded
  unauthorized signing that the revocation leaves valid, at any time after it was reported, is always in it.
- `other_cutoffs` has exactly the other credentials that have an incident, each with its recommended cutoff.
  No impact, timeline or plan relies on a signing that one of those would shut out at the time `at`, except
  in the marks for today, which go by the recorded revocations alone.
- An impact has exactly the stranded models and the broken releases, each marked with whether it works
  today. Its `cutoff` and `at` default as described, and a well-formed question is refused only if the
  credential is missing or `at` is before the cutoff.
- In the repair list, no file comes twice or after a package that contains it. A file is listed, with a
  system in `fails_on`, exactly when a release needs it there and it doesn't install. `after` has exactly
  the listed files that are directly inside it.
- For every cutoff, the timeline shows exactly the models and releases that are lost at the time `at`,
  latest step first. A cutoff after `at` may lose more once it takes effect.
- `coverage` has exactly the files, releases and models that the credential vouches for.
- A plan has exactly the stranded pairs of model and system. Its `cutoff`, `at`, `incidents_not_covered`
  and `other_cutoffs` are an impact's.
- Each pair is rescued by its newest release, by the dates under Records, or has the right reason why not.
  A skipped model is the exception: it's rescued only where another model's step serves it too, which may
  be with an older release.
- A plan signs exactly the files described under Rescues, each once, in the first step that reaches it,
  and later than everything in its `after`.
- Each step, and each file that's signed, is needed by a stranded model that isn't skipped. Such a model
  gets the same release on each system, or the same reason, as it does without `skip`.
- A plan never signs with a credential that has an incident or a revocation. A well-formed question is
  refused exactly for that, for a `with` or a skipped model that isn't recorded, for an `authority` that no
  system lists, or where an impact would be. Which refusal comes first is only tested.

Proved of recording a step:
- It never changes an existing record. If it's accepted, its copies and its release are as described
  under Rescues, apart from `released_at`, and it adds nothing else.
- If it adds any record, its release has the same date as the original. That the date is shown as
  `released_at` is only tested.
- It's refused if its timestamp is more than 24 hours after now.
- Once all of a plan's steps are accepted, the same cutoff and `at` strand exactly the pairs in
  `unrescued`, with or without `skip`. The steps have to be sent in order, with one suffix, no other change
  meanwhile, and the very signing that the plan supposed, down to its time.

Which other steps are accepted, and every status, is only tested. Even under an unused suffix, a plan's step
is refused if a new id is taken or too long, or a quota is full. A step isn't checked against a plan, so it's
accepted even if its credential has an incident or it won't install. If the real signing differs from the
plan's, ask for the impact again.

Proved of every route:
- It needs a sign-in, except for /healthz, and it needs an editor if it writes.
- It never leaves a record referring to a missing one, or a file inside itself.
- It never adds a file with a timestamp more than 24 hours after now. That an earlier one is taken is only
  tested.
- It never edits a recorded file or incident, or moves a revocation later. It may delete any of them.
  That only a DELETE does so, and that a credential's PUT keeps its revocation, are only tested.

Where the proofs stop:
- They're about the records. They take every system to honor a revocation, and no timestamp to be backdated.
- They take the word of Stet's store and server libraries for what those do.
- Saving what was sent, reading a question from its URL, and writing an answer as JSON are only tested.
  One test sends generated records over HTTP and compares each reply with the proved answer, and another
  compares PUTs and DELETEs with a plain map. Two more check that a route refuses a query that it wouldn't
  read, and a time that it couldn't write as RFC 3339.
- They don't show that a request gets an answer, without a panic or running out of time or memory. That's
  tested by generated requests, and with the quotas full.
- Only four lists are proved to be in order and free of repeats: the repair list, a plan's files, the
  timeline's steps and `other_cutoffs`. The rest are only tested, including `revocation_misses`, which of a
  plan's steps comes first, and that it has each pair and each release just once.

Checked at run time: the quotas, and on every report, that each file comes after those inside it and
that the files and credentials it reads exist. If not, the request fails.

Also tested: the impact, the timeline and the plan against a slow model, the reply to a revocation after
any order of incidents, which token gives which role, callers who act at once, and that through crashes,
power failures and a full disk an acknowledged record of any kind survives, and a step is recorded whole
or not at all.
