# ifconvert
A compiler pass that flattens short, unpredictable branches into predicated instructions. SPEC.md
has the brief, and NOTES.md the rules.
