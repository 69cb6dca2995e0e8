# Crash Report Grouper
A TCP server that sorts crash reports into distinct bugs. SPEC.md says what it's for.
