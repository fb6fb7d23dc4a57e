# Notes

## Open questions
- **Who may read an edition?** The spec has no courses or enrolment. Anyone who can reach the service may join as a student, and every member may read every published edition, so nobody has to disclose a disability to get one. Run it inside the college's network if assignments are confidential.
- **Who approves?** The lecturer who set the assignment, and nobody else.
- **Is 03/04/2027 in March or April?** The service doesn't guess. A date that could be read either way matches only the same figures.
- **Should a hard sentence hold an edition back?** The spec only says to measure it, so it's a warning.

## Rules that must always hold
1. My edition asks for all the work: every requirement that my lecturer marked is covered by a passage.
2. A requirement's dates and quantities reach me with the same values, and so does a word such as "unless". None is lost, changed or made up.
3. I never meet a listed difficult term before its explanation.
4. I only get an edition that my lecturer approved, and only while the assignment is still the one that they approved it for.
5. An explanation is tucked away only if I marked its word as known, and I can still open it. Nothing else is ever tucked away.
6. Nobody else sees or changes the words that I know.
