# refinable
Keys grouped into ordered blocks that split whenever a subset tells them apart. SPEC.md describes
it, and NOTES.md has the rules that it keeps.
