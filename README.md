# Second Thoughts Mailroom
A daemon that holds outgoing client statements for a cooling-off period. SPEC.md describes it.
