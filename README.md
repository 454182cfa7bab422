# time_windows

Summaries of visit sequences that join in constant time. SPEC.md says what the package is for.
