# Withdrawing a release credential

This HTTP service is for a printer maker's driver group, on the day that one of its signing credentials
expires or may have been stolen. Revoking a credential shuts out everything that it signed from a chosen
date, the *cutoff*. A cutoff that's too late leaves a thief's signings valid, and an early one breaks more
of the group's own drivers.

The service recommends the latest safe cutoff, and shows which printer models that or any other cutoff would
*strand*, which means to leave with no driver that installs on one of their operating systems. It then plans
which files to sign again to rescue those models, and records each step once it's done. It holds only
records, and never keys or files, so the signing and the revoking happen elsewhere.

## Running it

    stet build
    EDITOR_TOKENS=ann:[REDACTED] tmp/main

It listens on 127.0.0.1:8080 and keeps its records in data/. Set `HOST`, `PORT` or `DATA` to change those,
and behind a host name, set `HOSTS` to that name. `EDITOR_TOKENS` and the optional `READER_TOKENS` are lists
of `name:token`, with commas between. Editors may change records, and readers may only ask questions.

## From an incident to a recorded rescue

Start the server on an empty data folder, and run these commands in a second terminal. The replies are
spaced out here, to make them easier to read.

### 1. Record what you've shipped

The credential `2020` signed a driver and the installer around it, in May 2024. That installer is release
`1.0`, which is the only driver for the Laser 9 on Windows 11. You choose each record's id.

```sh
api() { curl -sS -X "$1" "127.0.0.1:8080$2" -H 'Authorization: Bearer [REDACTED]' ${3:+--json} ${3:+"$3"}; echo; }
signed='[{"credential": "2020", "digest": "sha256", "timestamp": {"authority": "Clock Co", "time": "2024-05-01T00:00:00Z"}}]'

api PUT /credentials/2020 '{"issuer": "Root CA", "valid_from": "2020-01-01T00:00:00Z", "expires_at": "2030-01-01T00:00:00Z"}'
api PUT /systems/win11 '{"accepts": [{"issuer": "Root CA", "digest": "sha256"}], "timestamp_authorities": ["Clock Co"]}'
api PUT /models/laser-9 '{"name": "Laser 9", "systems": ["win11"]}'
api PUT /files/laser-1.sys '{"signings": '"$signed"'}'
api PUT /files/setup-1.exe '{"signings": '"$signed"', "contains": ["laser-1.sys"]}'
api PUT /releases/1.0 '{"package": "setup-1.exe", "models": ["laser-9"], "systems": ["win11"]}'
```

A system takes a signing's time from its timestamp if it lists that authority, and otherwise uses the time
of installing. It accepts the signing if that time is within the credential's life and before any cutoff,
and a row of its table matches. It accepts a file if it accepts any of the file's signings, and a package
installs only if it and every file inside it are accepted.

### 2. Report the incident, and see what it costs

Malware turns up that was signed with that credential in March 2024. Record it, and ask for the impact of
the recommended cutoff on someone who installs on 2027-01-08.

```sh
api PUT /incidents/malware '{"credential": "2020", "evidence": {"kind": "unauthorized_signing", "timestamp": {"authority": "Clock Co", "time": "2024-03-01T00:00:00Z"}}}'
api GET '/credentials/2020/impact?at=2027-01-08'
```

```json
{
  "cutoff": "2024-03-01T00:00:00.000Z",
  "at": "2027-01-08T00:00:00.000Z",
  "incidents_not_covered": [],
  "other_cutoffs": [],
  "stranded_models": [{"model": "laser-9", "system": "win11", "has_driver_today": true}],
  "broken_releases": [{"release": "1.0", "system": "win11", "installs_today": true}],
  "repairs": [
    {"file": "laser-1.sys", "fails_on": ["win11"], "after": []},
    {"file": "setup-1.exe", "fails_on": ["win11"], "after": ["laser-1.sys"]}
  ]
}
```

The Laser 9 has a driver today, and would lose it. `repairs` lists the files to sign again to mend every
broken release, with inner files before their packages. To try another cutoff, add `&cutoff=2024-06-01`. One
that's too late names the incidents that it misses in `incidents_not_covered`. If any other credential has
an incident, the answer supposes that it's revoked from its own recommended cutoff too, and lists it in
`other_cutoffs`.

### 3. Plan the rescue

A plan signs only what it takes to give each stranded model a driver, from its newest release. Record the
replacement credential, and say how it will sign.

```sh
api PUT /credentials/2027 '{"issuer": "Root CA", "valid_from": "2027-01-01T00:00:00Z", "expires_at": "2037-01-01T00:00:00Z"}'
api GET '/credentials/2020/rescue?with=2027&digest=sha256&authority=Clock%20Co&signed_at=2027-01-08&at=2027-01-08'
```

```json
{
  "cutoff": "2024-03-01T00:00:00.000Z",
  "at": "2027-01-08T00:00:00.000Z",
  "incidents_not_covered": [],
  "other_cutoffs": [],
  "steps": [{
    "release": "1.0",
    "rescues": [{"model": "laser-9", "system": "win11"}],
    "systems": ["win11"],
    "files": [{"file": "laser-1.sys", "after": []}, {"file": "setup-1.exe", "after": ["laser-1.sys"]}]
  }],
  "unrescued": []
}
```

Each step is one release, and those that rescue the most come first. A model is `unrescued` on a system if
it has no release there, or the system wouldn't accept the new signing. To leave some models for later, add
their ids, as in `&skip=laser-7,laser-8`.

### 4. Sign the files, and record each step

Sign a step's files in the order given, and rebuild each package with the new copies of the files in its
`after`. Then send the step's `systems` and `files`, with the real signing and a suffix for the new ids.
Send a plan's steps in order, and all with the same suffix.

```sh
api POST /releases/1.0/reissue '{"suffix": "-r1", "systems": ["win11"],
  "signing": {"credential": "2027", "digest": "sha256", "timestamp": {"authority": "Clock Co", "time": "2027-01-08T00:00:00Z"}},
  "files": [{"file": "laser-1.sys", "after": []}, {"file": "setup-1.exe", "after": ["laser-1.sys"]}]}'
```

```json
{
  "id": "1.0-r1",
  "package": "setup-1.exe-r1",
  "models": ["laser-9"],
  "systems": ["win11"],
  "released_at": "2024-05-01T00:00:00.000Z"
}
```

The service records a copy of each file, and a new release that has the old one's date.

### 5. Record the revocation

Once the issuer has revoked the credential, record its cutoff. That's accepted even if it's too late, so
check that the reply's `revocation_misses` names no incident.

```sh
api PUT /credentials/2020/revocation '{"cutoff": "2024-03-01T00:00:00Z"}'
api GET '/credentials/2020/impact?at=2027-01-08'
```

The impact now has no `stranded_models`. It lists release `1.0` as broken until you delete that.

## Records and questions

Each kind of record has `PUT`, `GET` and `DELETE /KIND/ID`, and `GET /KIND?limit=100&from=NEXT` lists it.
Times are RFC 3339, and `?` marks what's optional. Record only files that have to be signed.

| Kind | Body | Quota |
|-|-|-|
| credentials | `issuer`, `valid_from`, `expires_at` | 1,000 |
| systems | `accepts`: rows of `issuer`, `digest`, `signed_before`?; `timestamp_authorities` | 50 |
| files | `signings`: each a `credential`, `digest`, `timestamp`?; `contains`?: the files that it requires | 100,000 |
| models | `name`; the `systems` on which it needs a driver | 5,000 |
| releases | `package`, which is a file; the `models` and `systems` that it's offered for; `released_at`? | 10,000 |
| incidents | `credential`, `note`?, `evidence`: `{"kind": "unauthorized_signing", "timestamp"?}` or `{"kind": "suspected_theft", "since"}` | 10,000 |

Besides `impact` and `rescue`, you can ask three questions at `GET /credentials/ID/…`. No question changes
anything.

- `recommendation` gives the latest safe cutoff, and says what sets it.
- `timeline` shows what every cutoff would lose. A cutoff loses what's in `regardless`, and what's in each
  of the `steps` at or after it.
- `coverage` lists the files that the credential has signed, and the releases and models that have them inside.

[NOTES.md](NOTES.md) has the exact rules, including the defaults, the refusals and how a plan chooses.

## Limits

- An unauthorized signing with no timestamp gives a cutoff of when it was reported, so the thief's earlier
  timestamped signings stay valid. Record a `suspected_theft` too.
- A renewed certificate needs a new id, since a PUT replaces the old one's dates.
- Deleting a credential forgets its revocation.
- A timeline stops at its `at`, which defaults to now. A later cutoff, even the recommended one, may lose
  more, so ask again with a later `at`.
- A plan doesn't check that its steps will fit the quotas.
- A plan can skip at most 200 models. A skipped model may be rescued anyway, by another model's older
  release. It then isn't stranded, so no later plan offers it its own newer one.
- Each plan needs a suffix that hasn't been used before. A file that's already recorded under a needed
  copy's id is taken for that copy, so an old suffix can put an unrelated file in a package.
- An id has at most 100 characters, and a step that would make a longer one gets 400. Reissue such a file or
  release by hand, with PUTs.
- A step isn't checked against a plan, so it's accepted even if its credential has an incident or it won't
  install. If the real signing differs from the plan's, ask for the impact again.
- A reissue that was recorded before releases had a `released_at` looks as new as its signing. Date it by
  hand, with a PUT that gives it its original's date.
- A step's body may have 64 MiB, which fits the largest step that the quotas allow. That has 50,000 files,
  and took 1 to 4 s, during which other writes wait.
- With the quotas for systems, files, models and releases full, an impact took about 2.5 s and the server
  0.8 GB, and a plan took 1.5 s. With every id and table at its longest too, an impact took 70 s and 4.5 GB,
  and a plan 35 s.

## What's proved, and what's only tested

These are proved of the answers, whatever records are stored.

- A system accepts a signing, and a package installs, exactly as step 1 describes, at any depth of files.
- The recommended cutoff is the earliest of the expiry, a recorded revocation and the incidents' times. With
  the credential revoked from then, no system accepts any of its recorded unauthorized signings, at any time
  after the signing was reported.
- `incidents_not_covered` and `revocation_misses` name exactly the incidents that the proposed cutoff or the
  recorded revocation comes too late for. Any unauthorized signing that they leave out is shut out in the
  same way, though `revocation_misses` is empty until there's a revocation.
- `other_cutoffs` has exactly the other credentials that have an incident, each with its recommended cutoff.
  No answer relies on a signing that one of those would shut out at the time of installing, except in the
  marks for today, which go by the recorded revocations alone.
- An impact has exactly the stranded models and the broken releases, each marked with whether it works
  today. The timeline shows exactly what each cutoff loses at its `at`, and `coverage` exactly what the
  credential vouches for.
- The repair list has exactly the files that a release needs and that don't install, with the systems that
  they fail on and the listed files directly inside them. None comes twice, or after a package that contains it.
- A plan accounts for exactly the stranded models, on each system. It rescues each with its newest release,
  or gives the right reason why not. A skipped model is rescued only where another model's step serves it too.
- A plan signs exactly the files that its steps need, each once, in the first step that reaches it, and
  later than everything in its `after`. It never signs with a credential that has an incident or a revocation.
- No step is made, and no file is signed, only for a skipped model. Every other model gets the same release,
  or the same reason, as it does without `skip`.
- An impact and a plan take the same defaults for their times and give the same warnings. A well-formed
  question for either is refused exactly for the reasons in NOTES.md.

These are proved of recording a step.

- It never changes an existing record. If it's accepted, its copies and its release are as NOTES.md
  describes, apart from `released_at`, and it adds nothing else. If it adds any record, its release has the
  same date as the original. It's refused if its timestamp is more than 24 hours after now.
- Once all of a plan's steps are accepted, the same cutoff and `at` strand exactly what's in `unrescued`. The
  steps have to be sent in order, with one suffix, no other change meanwhile, and the very signing that the
  plan supposed, down to its time.

These are proved of every route.

- It needs a sign-in, except for /healthz, and it needs an editor if it writes.
- It never leaves a record referring to a missing one, or a file inside itself, and it never adds a file with
  a timestamp more than 24 hours after now.
- It never edits a recorded file or incident, or moves a revocation later, though it may delete any of them.

The proofs are about the records. They take every system to honor a revocation and no timestamp to be
backdated, and they take the word of Stet's store and server libraries for what those do.

The quotas are checked on every write. Every report checks that each file comes after those inside it and
that the files and credentials it reads exist, and the request fails if not.

These are only tested.

- The server saves what was sent, reads a question from its URL and writes the proved answer as JSON. That
  includes the reply to a revocation, and showing a reissue's date as `released_at`.
- Each request gets the right status and the right first refusal, and a file or a step that should be
  accepted is. Even under an unused suffix, a plan's step is refused if a new id is taken or too long, or a
  quota is full.
- Lists are in order and free of repeats. That's proved only of the repair list, a plan's files, the
  timeline's steps and `other_cutoffs`, and not, for example, of a plan's steps.
- Each token gives the right role. Only a DELETE removes a record or a revocation, so a credential's PUT keeps
  its revocation.
- An acknowledged record survives crashes, power failures and a full disk, and a step is recorded whole or
  not at all, even when several editors act at once.
- A request gets an answer, without a panic or running out of time or memory. That's tried with generated
  requests, and with the quotas full.

The tests also compare the impact, the timeline and the plan with a slow model.
