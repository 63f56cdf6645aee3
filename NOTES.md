# Notes

## Open questions
- **What do declarations look like, and for which machine?** SPEC.md doesn't say. They are C, as in a
  header, and are laid out as GCC does on x86-64 Linux.
- **What makes a record a handle?** A signature can't tell: `stat(struct stat *)` takes only a
  pointer, yet its callers allocate the record. So a record is a handle only if the old release never
  defines it, or marks it `opaque`. Any other record counts as one that callers allocate, even if
  the library only ever returns pointers to it.

## Rules that must always hold
1. A release compared with itself has no findings.
2. A record that callers only hold by an opaque handle may grow without being flagged.
3. If an old program can reach a field that moved, a size that changed or a choice that was
   renumbered, I'm told, however deep or recursive the types are.
4. Every reported break gives exact old and new values: those that the C compiler would use.
5. Every reported break has a real chain of types from a public function.
6. Each break is listed once, under an edit that caused it.
7. A declaration that the checker can't lay out is refused, and never guessed at.
