# routemix
Rebuilds the path that packets take through a long relay network, from one tiny field in each packet. SPEC.md has the brief, and NOTES.md the rules.
