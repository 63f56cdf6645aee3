# Notes

## Rules that must always hold
The known limits are those in README.md. They're exceptions to the other rules on this page too.

1. A release compared with itself has no findings, whatever the policy, even if its comments or
   spacing differ.
2. A record that callers only hold by an opaque handle may grow without being flagged.
3. If an old program can reach a field that moved, a size that changed or a choice that was
   renumbered, I'm told, however deep or recursive the types are. Apart from the known limits, only my
   policy can waive that.
4. Every reported break gives exact old and new values: those that the C compiler would use. The known
   exception is the alignment of a record that's only named by an aligned typedef.
5. Every reported break has a real chain of types from a public function.
6. Each break that I haven't accepted is listed once, under an edit that caused it. The known exception
   is a type with several edits, where it may be under another of those.
7. A declaration that the checker can't lay out is refused, and never guessed at.
8. `compare` only exits with 0 if it compared at least one public function, whatever the policy. A
   function whose removal is accepted counts, even if that goes for every one.
9. If a compared enum had a choice, and the new release gives that name another value in any enum,
   I'm told both values, unless I've accepted them.
10. An `accept` entry hides at most one break, and only one with exactly its subject, words and
    values. Every other break is still reported.
11. Once the lines that `accept` prints are appended to the policy, `compare` exits with 0.
12. A redirected function is checked as strictly as any other, however deep its types go.
13. If a struct gains a field in its old padding, which old programs don't fill in, I'm told, however
    many anonymous members are around that field. Padding that a reserved field lay over is reserved
    room, which new fields may take, as in `union { struct { char a; int b; }; char reserved[8]; }`. A
    new field that's itself reserved doesn't count.
14. The order in which functions are declared never decides which wrong handles I'm told about.

## Other rules
**Functions, numbers and pointers**
- Fields, choices and parameters are matched by name. Of the rest, two with the same offset and
  width, value or position are one that was renamed, which breaks nothing.
- New functions break nothing. A public function that returned `void` may return a number or a
  pointer, other than a `long double`. A callback may not.
- Any change of a record's alignment is a break, and so is a change of a number's size or sign.
- Qualifiers such as `const` are ignored, and aren't printed.
- Pointers to `void` and to any kind of `char` are interchangeable. So are `void *` and a handle.
- An array parameter is a pointer, but it breaks if both releases give it a length and those differ.
  A length counts as none if it uses a parameter, a variable or a function.

**Fields**
- A field named `reserved`, with any underscores or digits around that, may move, change or go, and
  new fields may take its room. What it leads to is only compared if that's a record or an enum that
  keeps its name.
- A union may gain a member, unless that changes a record's size, alignment or registers, but a struct
  that was already one of its members may not gain a field, even if it's anonymous. In an anonymous
  union, the new member counts as a new field if it takes any old padding of a struct around it, also
  where a new union wraps an old or reserved field. It's fine if it fits in reserved room or in the
  old union, with that union's own padding and its members', even if the union has moved.
- In a struct, a new array of no elements is a break, unless it's in reserved room or between two
  kept fields that touch.
- A bit-field breaks if it changes sign, unless it was an enum with no choice that sets its top bit.
  An enum is signed if it has a negative choice, so adding one can do this.

**Enums**
- Dropping a synonym of a kept choice breaks nothing. Nor do new choices, unless they renumber others
  or change their enum's size, or the sign of a bit-field that holds it.
- A choice that left a compared enum, and has another value in some other enum, was renumbered. It's
  neither renamed nor a dropped synonym, even if a redirect's target takes a kept copy of its enum. That
  other enum needn't be reached, and doesn't count as compared because of this. A choice that moves
  and keeps its value is judged as if its name were gone, and as a new choice in its new enum.
- An integer may become an enum of its size. The reverse is allowed if the choices are still
  declared, all in one enum. It's compared with the new enum of its own name, by tag or by typedef, if
  that still has any of them, and otherwise with the one that has the first of them that's left.

**Names of types**
- A record or an enum may be renamed, and is then compared by its contents. If both releases declare
  both types, by tag or by typedef, it's a change of type, and that goes for handles too. A typedef of
  a pointer or an array counts. If a type's names now lead to several types, its tag decides, and then
  its first typedef that's left. Adding or renaming a tag breaks nothing by itself.
- A handle may only be renamed if its old name is gone, and all its uses get the same new one. So may
  an opaque record that callers hold by value, though that's compared in full. If the uses get
  different names, each is a change of type, even if a typedef that was kept leads to one of them, and
  the record behind them is only compared if the other name couldn't be found otherwise. A use that
  becomes a `void *`, or is in a reserved field, doesn't count.

**The report**
- If several edits add up to one break, it's listed under the nearest one before it.
- A change of registers is only reported if the size is the same. It goes by the ABI's class names,
  and is listed under the first edit to the record.
- Each choice that's renumbered by a move to another enum is a root cause, at its new line. Under it
  are the later choices that now count differently, in either enum, and what's worked out from it.
  New choices that stand where it was are only blamed for a later value that rose.
- One edit may be listed as several causes if it's to an unnamed member, as in making a union of an
  anonymous struct, or to a typedef that several public functions are declared by. So may a swap of
  unnamed parameters, or the move of a choice that keeps its value. If a typedef is both renamed and
  changed, each use is a root cause of its own. So is each difference between a callback or a renamed
  type and the one that took its place.
- An unnamed bit-field whose typedef or enum changed is listed as a change of padding.
- A length, a named bit-field's width or a value that's worked out from a choice is traced to the
  edit that renumbered it, if a public function reaches that enum. One from `sizeof` is a root cause
  of its own, and so is an alignment or an unnamed bit-field's width.
- Root causes are in the order of their lines. A removal has its line in the old file, except that a
  record whose definition was removed has the line that still declares it in the new one.
- A chain is a shortest one, in the old release's names. Typedefs are expanded, except in parameter
  lists, and a type with no tag goes by its first typedef's name, as in `struct point_t`. For an
  opaque record, that may be a typedef of a pointer to it.
- An opaque record that callers held by value only in something that was removed isn't compared, but
  nor is it named as free to change.

**The policy**
- Any run of blanks may follow a keyword. An `accept` entry is well formed if it has text on both
  sides of a `: `, and one that doesn't read like any break is just unused.
- A pattern that matches a function is used, even if a later one overrules it. Of several `accept`
  entries that read the same, the last are the ones left unused.
- A system header's function that `public` brings in takes its place in the file's order. One that the
  library declares too goes by the library's declaration.
- A private function's declaration has to be understood like any other, and declares the types in it.
- `opaque` only speaks for the old release. So a `void *` may only become a pointer to a record that
  the new release itself marks or never defines. Where an entry gives an old record the name of its
  first typedef, which is of a pointer to it, a new record that's written that way gets the name too,
  so swapping two such handles is a break.
- A redirect's target is refused if its declarations disagree, but only if its entry is the one that
  decides.

**Input**
- A release that can't be read or understood is reported first, then such a policy, and then an old
  release's lack of public functions. That error says how to get a library's own counted if system
  headers have any function, even a static one.
- A header is a system header if the line marker that enters it or returns to it says so, or from
  its `#pragma GCC system_header` on. Only the count of lines between markers tells that pragma from
  a macro of such a header, so there the preprocessor's lines have to be left as it wrote them.
- `__attribute` and `__asm` are read as `__attribute__` and `__asm__`, and errors spell them so.
- `f()` has no parameters, as in C23. In the report and the policy, a function goes by the first
  `__asm__` label that any of its declarations has. Its parameters' names and array lengths are those
  of its first declaration.
- These are refused, since GCC doesn't always honor them: `aligned` together with `mode`, an aligned
  typedef of an array with no length, and a typedef that lowers the alignment of a record before
  it's defined. So is an aligned typedef with a qualifier such as `const`, where it's an array's
  element, or is an array that gets another qualifier.
- A type can't be larger than 2^56 bytes, the most that x86-64 can address.
- Brackets and expressions can be nested about 256 deep. Types that refer to each other by name can
  be nested to any depth.
