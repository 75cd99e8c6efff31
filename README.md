# Withdrawing a release credential

An HTTP service that tracks which credentials vouch for which printer drivers. SPEC.md is the brief.
