# Live Table Migration Director
A library for a Rust tool that moves a busy table without closing it. SPEC.md says what it's for,
and NOTES.md lists its rules.
