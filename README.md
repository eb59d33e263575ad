# Fair Laboratory Course Places

An HTTP service that shares out laboratory benches. SPEC.md describes it, and NOTES.md has its rules.
