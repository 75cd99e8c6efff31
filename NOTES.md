# Notes

## Open questions
SPEC.md is a short brief. These are the answers that the service gives until the owner says otherwise.

1. **Does a signing made exactly at the cutoff survive?** No. Only one with a trusted time strictly
   before the cutoff does. Expiry works the same way.
2. **Does every operating system honor a revocation?** The service assumes so. No cutoff can protect
   a machine that never checks.
3. **Can a timestamp be backdated?** The service assumes not. If a timestamp authority is itself
   broken into, take it out of the systems' tables.
4. **Should an answer include what is already broken for another reason?** It does, and marks it.
   Otherwise the list for signing again could be followed to its end and still leave a model stranded.
5. **Who may use the service?** One driver group, whose editors and readers all see every record.

## Rules that must always hold
1. A package counts as installable on a system only when it and all its required files, however
   deeply nested, are accepted on that system.
2. A recommended cutoff never leaves a known unauthorized signing valid.
3. Inner files always come before their containing package in the repair list.
4. A printer model is reported as stranded on a system exactly when none of its releases installs there.
5. The repair list misses nothing that a broken release needs, and has nothing that works as it is.
6. A record that the service has acknowledged isn't lost, and nothing that it refers to can vanish.
7. Only the group can read the records, and only its editors can change them.
