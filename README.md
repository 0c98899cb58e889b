# Coursework by Courier

`courier` carries lessons and homework between village schools and a district office in a
hand-delivered folder. SPEC.md says what it's for, and NOTES.md has its rules.
