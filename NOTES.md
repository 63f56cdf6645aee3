# Notes

## Open questions
- Is a struct's padding still padding if a reserved field lies over it, as in `union { struct { char a;
  int b; }; char reserved[8]; }`? It's taken for reserved room, so new fields may have it unreported.

## Rules that must always hold
The known limits are those in README.md. They're exceptions to the other rules on this page too.

1. A release compared with itself has no findings, whatever the policy, even if its comments or
   spacing differ.
2. A record that callers only hold by an opaque handle may grow without being flagged.
3. If an old program can reach a field that moved, a size that changed or a choice that was
   renumbered, I'm told, however deep or recursive the types are. Apart from the known limits, only my
   policy can waive that.
4. Every reported break gives exact old and new values: those that the C compiler would use. The known
   exception is the alignment of a record that's only named by an aligned typedef.
5. Every reported break has a real chain of types from a public function.
6. Each break that I haven't accepted is listed once, under an edit that caused it. The known exception
   is a type with several edits, where it may be under another of those.
7. A declaration that the checker can't lay out is refused, and never guessed at.
8. `compare` only exits with 0 if it compared at least one public function, whatever the policy. A
   function whose removal is accepted counts, even if that goes for every one.
9. If a compared enum had a choice, and the new release gives that name another value in any enum,
   I'm told both values, unless I've accepted them.
10. An `accept` entry hides at most one break, and only one with exactly its subject, words and
    values. Every other break is still reported.
11. Once the lines that `accept` prints are appended to the policy, `compare` exits with 0.
12. A redirected function is checked as strictly as any other, however deep its types go.
13. If a struct gains a field in its old padding, I'm told, however many anonymous members are around
    that field. A new field that's itself reserved doesn't count.
14. The order in which functions are declared never decides which wrong handles I'm told about.

## Other rules
**What's compared**
- Declarations are C, laid out as GCC does on x86-64 Linux.
- A handle is a record that the old release never defines, or that it or the policy marks `opaque`.
  The mark is the maintainer's word, and only the public functions overrule it. Any other record
  counts as one that callers allocate, even if the library only ever returns pointers to it.
- Exported variables, and enums that no public function reaches, aren't compared.
- Nothing is compared behind something that's already reported as broken: a function or a field that
  was removed, a slot with another kind of type, or an unnamed or renamed parameter of a list whose
  length changed. A change behind it only shows once that's mended, and not when it's accepted.

**What breaks**
- Fields, choices and parameters are matched by name. Of the rest, two with the same offset and
  width, value or position are one that was renamed, which breaks nothing.
- A choice that left a compared enum, and has another value in some other enum, was renumbered. It's
  neither renamed nor a dropped synonym. That other enum needn't be reached, and doesn't count as
  compared because of this. A choice that moves and keeps its value is judged as if its name were
  gone, and as a new choice in its new enum.
- New functions break nothing, and nor does dropping a synonym of a kept choice. Nor do new choices,
  unless they renumber others or change their enum's size, or the sign of a bit-field that holds it.
- A new field in old padding is a break, since old programs don't fill it in.
- An anonymous union's new member is a new field if it takes any old padding of a struct around it,
  also where a new union wraps an old or reserved field. It's fine if it fits in reserved room or in
  the old union, with that union's own padding and its members', even if the union has moved.
- Otherwise a union may gain a member, unless that changes a record's size, alignment or registers.
  A struct that was already one of its members may not gain a field, even if it's anonymous.
  Registers are reported, by the ABI's class names, only if the size is the same.
- In a struct, a new array of no elements is a break, unless it's in reserved room or between two
  kept fields that touch.
- A field named `reserved`, with any underscores or digits around that, may move, change or go, and
  new fields may take its room. What it leads to is only compared if that's a record or an enum that
  keeps its name.
- Any change of a record's alignment is a break, and so is a change of a number's size or sign.
- A bit-field breaks if it changes sign, unless it was an enum with no choice that sets its top bit.
  An enum is signed if it has a negative choice, so adding one can do this.
- Qualifiers such as `const` are ignored, and aren't printed.
- Pointers to `void` and to any kind of `char` are interchangeable. So are `void *` and a handle.
- An array parameter is a pointer, but it breaks if both releases give it a length and those differ.
  A length that isn't constant, since it uses a parameter, a variable or a function, counts as none.
- An integer may become an enum of its size. The reverse is allowed if the choices are still
  declared, all in one enum. It's compared with the new enum of its own name, by tag or by typedef, if
  that still has any of them, and otherwise with the one that has the first of them that's left.
- A public function that returned `void` may return a number or a pointer, other than a `long
  double`. A callback may not.
- A record or an enum may be renamed, and is then compared by its contents. If both releases declare
  both types, by tag or by typedef, it's a change of type, and that goes for handles too. A typedef of
  a pointer or an array counts. If a type's names now lead to several types, its tag decides, and then
  its first typedef that's left. Adding or renaming a tag breaks nothing by itself.
- A handle may be renamed if its old name is gone, and all its uses get the same new one. If they get
  different ones, each is a change of type, even if a typedef that was kept leads to one of them. A
  use that becomes a `void *`, or is in a reserved field, doesn't count. The record behind such a use
  is only compared if the other name couldn't be found otherwise.
- An opaque record that callers hold by value is compared in full, but may only be renamed as a
  handle may.
- An opaque record that callers held by value only in something that was removed isn't compared, but
  nor is it named as free to change.

**The report**
- One edit may be listed as several causes, in the cases below. Every break is still there, with its
  exact values.
- If several edits add up to one break, it's listed under the nearest one before it. A change of
  registers is listed under the first edit to the record.
- Each choice that's renumbered by a move to another enum is a root cause, at its new line. Under it
  are the later choices that now count differently, in either enum, and what's worked out from it.
  New choices that stand where it was are only blamed for a later value that rose.
- One edit to an unnamed member, such as making a union of an anonymous struct, may be listed as
  several causes. So may a swap of unnamed parameters, or an edit to a typedef that several public
  functions are declared by, or the move of a choice that keeps its value. An unnamed bit-field whose
  typedef or enum changed is listed as a change of padding.
- If a typedef is both renamed and changed, each use is a root cause of its own. So is each
  difference between a callback or a renamed type and the one that took its place.
- A length, a named bit-field's width or a value that's worked out from a choice is traced to the
  edit that renumbered it, if a public function reaches that enum. One from `sizeof` is a root cause
  of its own, and so is an alignment or an unnamed bit-field's width.
- Root causes are in the order of their lines. A removal has its line in the old file, except that a
  record whose definition was removed has the line that still declares it in the new one.
- A chain is a shortest one, in the old release's names. Typedefs are expanded, except in parameter
  lists, and a type with no tag goes by its first typedef's name, as in `struct point_t`. For an
  opaque record, that may be a typedef of a pointer to it.

**The policy**
- Any run of blanks may follow a keyword. An `accept` entry is well formed if it has text on both
  sides of a `: `, and one that doesn't read like any break is just unused.
- A pattern is matched against a function's `__asm__` label if it has one. An entry that matches a
  function is used, even if a later one overrules it.
- A system header's function that `public` brings in takes its place in the file's order. It's
  refused if its declarations disagree, like any other. One that the library declares too goes by the
  library's declaration.
- A private function's declaration still has to be understood, and the types in it are still declared.
- `opaque` only speaks for the old release. So a `void *` may only become a pointer to a record that
  the new release itself marks or never defines.
- `opaque struct NAME` also marks a record that would go by NAME once marked: one with no tag, whose
  first typedef is NAME and is of a pointer to it. So does `opaque union NAME`. The record then goes
  by NAME, and so does one that the new release writes that way, so swapping two such handles is a
  break. If only the new release has such a record, it keeps the name that it has without a policy.
- `redirect NAME to OTHER` compares the old NAME with the new OTHER. If the old release has a public
  OTHER too, that's still compared.
- A redirect that has lapsed decides nothing, so an earlier one for its NAME may apply. `redirect f to
  f` always lapses. A NAME that's `static` in the new release isn't declared there.
- A kept copy of an enum doesn't excuse renumbering the original. If OTHER takes `enum mode_v1 {
  READ_V1 }` and the new `enum mode` gives `READ` another value, that's reported as a move.
- OTHER may be in a system header, with or without a `public` entry. It's refused if its declarations
  disagree, but only if its entry is the one that decides.
- Of several `accept` entries that read the same, the last are the ones left unused.

**Input**
- A release that can't be read or understood is reported first, then such a policy, and then an old
  release's lack of public functions. That error says how to get a library's own counted if system
  headers have any function, even a static one.
- A header is a system header if the line marker that enters it or returns to it says so, or from
  its `#pragma GCC system_header` on. Only the count of lines between markers tells that pragma from
  a macro of such a header, so there the preprocessor's lines have to be left as it wrote them.
- `__attribute` and `__asm` are read as `__attribute__` and `__asm__`, and errors spell them so.
- `f()` has no parameters, as in C23. A function goes by the first `__asm__` label that any of its
  declarations has. Its parameters' names and array lengths are those of its first declaration.
- These are refused, since GCC doesn't always honor them: `aligned` together with `mode`, an aligned
  typedef of an array with no length, and a typedef that lowers the alignment of a record before
  it's defined. So is an aligned typedef with a qualifier such as `const`, where it's an array's
  element, or is an array that gets another qualifier.
- A type can't be larger than 2^56 bytes, the most that x86-64 can address.
- Brackets and expressions can be nested about 256 deep. Types that refer to each other by name can
  be nested to any depth.
