# Reviews

## 2027-01-09, at 55cde47

**No bug found.** All of this was tried on the built server.
- 2,000 random sets of records, against a model written for this review: impacts, timelines and 6,000
  plans, with and without `skip`. Each of their 5,207 steps was recorded twice, and the records paged back.
- Odd ids, times, text and queries, misspelled and repeated JSON fields, a stranger and a reader.
- Editors racing over a step and over a revocation, a second server on the same data, and data behind a link.
- Eight kills while steps were being recorded. No acknowledged step was lost, and none was half there. With
  its log cut short, the server refuses to start.
- Full quotas, a chain of 50,000 files, 10,000 incidents, and a 55 MiB step among other calls, followed by
  a kill. No call that was timed took over 5 s. slow/worst.sh wasn't run.

### For the owner to decide
Each follows README.md or NOTES.md, but could hurt a user. The worst are first.

1. **With two credentials stolen, neither impact shows the loss.** Model `m` has one release signed by `old`
   and one by `new`, and both have an incident from before those signings. Both impacts have no
   `stranded_models`, though revoking both strands `m`. Another credential's incident counts only once its
   revocation is recorded. Should an answer warn that it relies on such a credential?
2. **A step isn't checked against its plan.** One that's signed by a credential with an incident gets 201,
   and the impact then counts the model as having a driver. One that's signed after a system's
   `signed_before` gets 201 too, and its model stays stranded. Should either be refused?
3. **A mistyped `authority` gives an ordinary plan.** With `clock` for `Clock`, the plan rescues the model,
   since the signing counts as having no timestamp. Recorded so, the driver stops installing when `with`
   expires. Should an authority that no system lists get 422, as a mistyped `skip` does?
4. **Skipping a model can leave it with an old driver for good** (NOTES.md's open question). `u-1`, from
   2024, is for `p` and `q`, and `p-9`, from 2026, is for `p`. With `skip=p`, `u-1` rescues both, so no later
   plan offers `p-9`. Skipped models also count toward the order: a step for one model that's still sold
   and three skipped ones came before a step for two that are sold.
5. **Signing again makes an old release look new.** Reissue both `u-1` and `p-9` with one timestamp, and then
   withdraw that credential. The next plan gives `p` the 2024 driver, `u-1-r1`, since its id sorts last.
   Should a reissue keep its original's age?
6. **A taken id can put an unrelated file in a package.** With an unrelated `core-r1` recorded, the step
   that signs `core` gets 409, but the next step gets 201, with that file in a package that can never change.
   A suffix that's never been used can clash too: `.1` gets 409 for release `1.0` if there's a `1.0.1`.
7. **A revocation that's too late gets no warning.** With a theft since 2024, a cutoff of 2026 gets 201. The
   recommendation and the default impact go on answering for 2024.
8. **An impact can blame the cutoff for another credential's expiry.** With no incident, `at` defaults to
   `old`'s expiry in 2030. A model whose only signing is by a credential that expires in 2028, with no
   timestamp, is then stranded with `has_driver_today: true`.
9. **The default timeline leaves out the recommended cutoff's loss,** if that cutoff is a future expiry. A
   driver with no timestamp is lost only in a step dated now, so the expiry in 2030 seems to lose nothing.
   The impact does show it stranded.

## 2027-01-09, at 455241d

**No bug found.** The code is the same as in the review above, so this one looked elsewhere, on the built server.
- slow/worst.sh passes, within README.md's times.
- With the quotas nearly full: 32 impacts at once, and impacts while a system's table kept changing. Each of
  the latter matched one table or the other. With too little memory, a report gets 507 or 503, and the server
  stays up.
- Data that a build of 3a5308c wrote, before rescues were added, gives the same reports byte for byte.
- A log that can't grow, 48 flipped bits in the data files, and callers who hang up during a step. Nothing
  that was acknowledged was lost or changed without warning, and no step was half there.
- 30,000 PUTs and DELETEs against a plain map, over 30 restarts, and the link quota across a restart.
- Paging the largest files and incidents, steps of over 60 MiB that don't fit their release, idempotency keys,
  HEAD, odd paths, times below a microsecond, and blank or shared tokens.

### For the owner to decide
These are besides the nine above. None breaks a rule in README.md or NOTES.md, but each could hurt a user.
The worst are first.

10. **An unauthorized signing with no timestamp looks harmless.** The recommended cutoff is then the moment
    that it was recorded, and the impact has no `incidents_not_covered`. That shuts out the known signing, but
    anything that the thief timestamped earlier stays valid. Deleting the incident and sending it again, which
    is how a note is corrected, moves the cutoff later still. Should the answer ask for a `suspected_theft`?
11. **A timestamp in the future counts today.** In January 2027, a plan with `signed_at=2028-02-01`, by a
    credential that's valid from 2028, rescues the model. Its step gets 201 with that timestamp, and today's
    impact then strands nothing. Should a timestamp that's later than now be refused when it's recorded?
12. **A plan can pick an old driver as the newest.** A 2021 package whose timestamp is mistyped as 2201 is chosen
    over one from 2024, though no system accepts that signing. And the latest release loses to any older one
    if it alone has no timestamp. As in 5, a date on the release itself would settle it.
13. **A plan doesn't say that it won't fit the quotas.** With 60,000 files, all broken, a plan has 600 steps
    and nothing `unrescued`. The first 400 get 201 and the rest 409, so 200 models stay stranded, and the group
    finds out only after signing. Should a plan warn of that?
14. **A credential that's in use can be overwritten by accident.** A second editor's PUT of a renewed certificate
    under the same id gets 200, even with `If-None-Match: *`. The old dates are gone, and every file that it
    had signed counts as broken. `If-Match` is ignored too, so editors can't guard against each other's PUTs.
15. **Deleting a credential forgets its revocation.** If no file or incident refers to it, the DELETE gets 204.
    Once it's recorded again, as by an import, a plan signs with it, where it got 409 before.
16. **A thief's own timestamp can set the cutoff.** An unauthorized signing that's stamped 2001, by an authority
    that no system lists and before the credential was valid, makes the recommended cutoff 2001. That breaks
    all that the credential signed, though no system would believe the date. Should the recommendation say so?
17. **/healthz says `ok` while no write can be saved,** as when the log can't grow or the data folder has been
    moved. And if the folder is swapped for a copy under a running server, a write just afterward still gets
    201, but goes to the old folder. Writes got 503 three seconds later.
