# abicheck

Compares two releases of a C library's declarations, and explains which changes would break programs
already compiled against the older one. It lays records out as GCC does on x86-64 Linux, follows
every type that the public functions reach, and lists each break under the edit that caused it. See
[Known limits](#known-limits) for what it misses or gets wrong.

    stet release -o out/abicheck
    out/abicheck compare example/old.h example/new.h

```text
1. enum blend: choice BLEND_MASK was added (example/new.h:5)
   enum blend
     via canvas_draw() > parameter shapes: struct shape * > field blend: enum blend
     value of BLEND_ALPHA: 1 -> 2
     value of BLEND_ADD: 2 -> 3

2. struct point: field z was added (example/new.h:7)
   struct point, which callers embed
     via canvas_draw() > parameter shapes: struct shape * > field origin: struct point
     offset of z: absent -> 8
     size: 8 -> 12
   struct shape, which callers allocate
     via canvas_draw() > parameter shapes: struct shape *
     offset of blend: 8 -> 12

5 breaks from 2 root causes.
Compared 2 functions, 2 records and 1 enum.
Held only by handle, and free to change: struct canvas.
```

Sizes and offsets are in bytes. The exit code is 0 if nothing breaks, 1 if something does, and 2 if
a file can't be read or understood, or the old release has no public function.
`out/abicheck layout example/new.h` prints one release's layouts.

## Writing a release
A release is a file of C declarations: structs, unions, enums, typedefs and functions, with arrays,
callbacks, bit-fields, anonymous members, constant expressions, and the `packed` and `aligned`
attributes. `bool`, `size_t`, `va_list` and the exact-width integers are built in. Every function
that isn't `static` is public, unless a policy says otherwise. Exported variables, and enums that no
public function reaches, aren't compared, even if callers pass such an enum's choices as plain ints.

**Handles.** A record is a handle if the old release never defines it, or writes `opaque` before
`struct` or `union`. It may then change freely, along with whatever only it leads to. That stops if
the public functions show that callers pass it by value, embed it, or pass an array of it. The mark
is your word, and nothing else overrules it: a record is still a handle if it's held by value in a
variable, a `static inline` function or a record that no public function reaches. Callers are taken
to allocate every other record.

**Real headers.** Run a header with macros or includes through `cc -E` first, and keep the line
markers, which tell the library's functions from the system's. A declaration belongs to the header
that it stands in, whichever macro wrote it. The report's line numbers are those of the preprocessed
file. If the library's own headers are installed in a system folder, copy them out and use `-I`, or
call their functions `public` in a policy. Otherwise those are skipped. If that leaves the old release
with none, it's refused. But a library of which only some headers are system headers can't be told
from one that uses the system's, so their functions are skipped with no warning. The report's count of
functions shows whether they were found. To mark a handle there, use a policy, or a macro that's
`opaque` for this run and empty otherwise. `#pragma pack`, vector, complex and atomic types, and
unknown attributes are refused.

## Writing a policy
`compare OLD NEW --policy FILE` reads one entry from each line of FILE. It ignores blanks around a
line, empty lines, and those that start with `#`. Any other line gives exit code 2.

    # Only the library calls these, apart from one.
    private _canvas_*
    public _canvas_free
    opaque struct canvas
    redirect canvas_open to canvas_open_v1
    accept struct point: size: 8 -> 12

- **`private PATTERN` and `public PATTERN`** match a function's whole name as the report gives it,
  and `*` stands for any run of characters. The last entry that matches decides, in both releases. A
  private function isn't counted, starts no chain and overrules no `opaque`. `public` also brings in
  functions of system headers, but never a `static` one. Keep such a pattern narrow, since the C
  library may declare one symbol with two types, as with `stat64`, and bringing that in is refused.
- **`opaque struct NAME` and `opaque union NAME`** mark each old record that the report would name so,
  as if the old release had. That includes one that only goes by NAME once it's marked, as in
  `typedef struct { … } *NAME;`. Public functions still overrule the mark.
- **`redirect NAME to OTHER`** says that old programs now call OTHER. The old release's NAME is compared
  with the new release's OTHER, and not with its NAME, which may be gone. Both are whole names as the
  report gives them. NAME has to be an old public function. OTHER may be private or in a system header,
  but not `static`. The report and `accept` entries still say NAME, with OTHER's lines. Of the entries
  for one NAME that could apply, the last decides, and entries don't chain. An entry lapses, and is
  unused, if the old release declares OTHER too and the new one still declares NAME, since that old
  release's programs call NAME itself. A private function or one in a system header counts as declared,
  and a `static` one doesn't.
- **`accept SUBJECT: BREAK`** hides one break that reads exactly so. SUBJECT is the line above `via`,
  without any `, which …`, and BREAK is the break's own line. Where several read the same, entries
  take them in the report's order. The exit code is 0 if no break is left.

**What lies behind an accepted break stays uncompared.** If you accept that a function or a field was
removed, or has another kind of type, then the types that only it led to aren't checked. Nor are
those behind a parameter that's unnamed or renamed, if you accept that its list's length changed.

With a policy, the report ends by counting the private functions and accepted breaks. Then it lists
each entry that accepts no break, names no old record, redirects nothing, or matches no old function
that isn't `static`. Those don't change the exit code.

`accept OLD NEW --policy FILE` prints an entry for each break that `compare` would print, under a
comment with its root cause, and exits with 0. The policy is optional. Once you append those lines to
it, after a line break if it doesn't end with one, `compare` exits with 0.

## Known limits
REVIEWS.md has examples of most of these, beside bugs that have since been fixed.

**These can hurt old programs, and aren't reported:**
- An array length that isn't constant counts as no length. So `out[n]` may become `out[n * 2]`, and
  `(*m)[cols]` may become `(*m)[rows]`.
- What looks like a renaming is taken for one. A choice's value may get another meaning, even in a
  copy that's kept for a redirect. An enum may be replaced by an unrelated new one. A handle whose name
  is gone may be merged into a type that was already there.
- A real field that's named `reserved` isn't checked, and a field may be taken out of use by giving it
  that name.
- A `void *` for a caller's buffer may become a handle.
- A function may lose `noreturn`, or become `inline` and so have no symbol.
- Nothing compares an enum that's only passed as plain ints, an exported variable's record, or a handle
  whose fields a `static inline` function reads.
- An accepted break can hide those behind it, as above. And callbacks go by their signatures, so an
  `accept` entry for one can hide the same change in another.

**These are reported wrongly:**
- With two edits to one type, a break may be listed under the one that didn't cause it.
- A record that's only named by an aligned typedef is given its alignment without that typedef, in
  `layout` too. Moving the alignment into the record gives a false break, with a wrong old value.
- A union that renames one member and gains another may get a false break.
- If a release drops its own typedef for a built-in one, such as `ssize_t`, the cause's line is wrong.

**These are refused, though GCC takes them:** the parameter `a[n][m]`, `sizeof` of an expression, a
plain `asm` label, an enum that's named before it's defined, a constant such as `'abcd'`, and one with
an overflow in the branch that `?:` doesn't take. So is <sys/socket.h> under `-D_GNU_SOURCE`, for its
`transparent_union`.

## What's proved, and what's tested
The proofs start from what the parser has read, and stop before a break is put into words. They cover
the runs that finish, and rely on Stet's own library. From "Handles" on, they're about the releases
after the policy has left out private functions, marked handles and applied redirects.

**Proved**
- **A release compared with itself has no findings,** whatever the policy. The same text twice exits
  with 0, unless it or the policy is refused, or the output can't be written. That it still does if
  the comments or spacing differ is only tested.
- **`compare` only exits with 0** if it compared the old text with the new one, found nothing that
  the policy doesn't accept, and compared at least one public function. A function whose removal is
  accepted counts as compared.
- **An `accept` entry hides at most one break,** and only one that reads exactly as it does. Every
  other break that was found stays under its own cause. That the entry takes the first such break is
  only tested, and so are the entries that `accept` writes.
- **A policy changes no layout.** It leaves out no function unless a `private` entry matches it, and
  marks or renames no record unless an `opaque` entry names it. What a pattern matches, which pattern
  wins and which typedef names a handle are only tested.
- **Redirects.** An old public function is redirected exactly when an entry names it, the new
  release declares that entry's target, and the entry hasn't lapsed. The last such entry decides. The
  target then stands under the old name, and nothing else in the new release changes. That a `static`
  function doesn't count as declared is only tested.
- **Handles.** A record that public functions only reach through handles isn't compared. A handle that
  keeps its name counts as the same type whatever its record now holds, unless a typedef realigns the
  pointer. That the report then says nothing of it is only tested. So are handles that are renamed,
  split or swapped, in any order of the functions, and pointers to handles and arrays of them.
- **Exact numbers.** A record's or an enum's reported size and alignment, a field's offset and a
  choice's value are those that the checker worked out for each release. A field or a choice is only
  `absent` if its type doesn't have that name. A choice that got another value in another enum is
  reported with that value.
- **Real chains.** Each type that's compared has a chain from a public function, in which each link
  is a parameter, a result or a field that leads to the next in the old release. That it's a
  shortest one is only tested.
- **No missed number, if no break at all is found.** Then no public function is gone, and every record,
  enum and callback that they lead to was compared, however deep, except through handles and reserved
  fields. Each record and enum has its old size, and each record its old alignment. Each choice, and
  each field that isn't reserved, has its old value or offset, or its name is gone and another has
  that number. No enum of the new release gives one of those choices another value. **This says
  nothing once there's a break, even one that you've accepted.** That every other break is then listed
  is only tested.
- **Two kinds of crash can't happen.** The checker always finds a cause for a renumbered choice or a
  resized enum, and can always follow a chain's links. That it's the right cause is only tested.
- **Layouts,** given each member's size and alignment. Members lie inside the record. A union's all
  start at 0. A struct's are in order and never overlap, and each is at the first offset that the ABI
  allows, so a bit-field only straddles its unit if it's packed. The record's alignment is the
  strictest that's asked for, and its size is the least multiple of that which holds everything. A
  record isn't refused as too large if it would fit with the most padding that it could need.

**Those rules share these gaps,** which are only tested:
- **Reading the files.** That includes which functions are public, which records are marked opaque,
  and which fields count as reserved. It also includes refusing two fields or two choices of one name,
  which the proofs about offsets and values take for granted.
- **That the numbers are GCC's.** Placing a record's members is proved. The sizes of numbers and
  arrays, constant expressions, attributes, and the offsets of an anonymous member's fields aren't.
- **Which new function or type an old one is compared with.** So it's proved that a redirect's target
  takes the old name, but only tested that the old function is then compared with it.
- **Every other kind of break.** No proof says that the checker finds, or rightly reports, a changed
  parameter list, a new field in padding or elsewhere, or another type for a field, a parameter or a
  result. Nor does any cover registers, a bit-field's width or sign, or a typedef's alignment.
- **The report's text,** including its line numbers, its counts and the unused entries.

**Checked on every run:** indexes, arithmetic, that a break's old and new texts differ, that an
enum's new sign has a cause, and a few assumptions about what the parser built, as that a function
has a signature and a field has a size. If one failed, the command would stop with exit code 101.

**Only tested:** everything else, including the parser and the printing.
- Sizes, alignments, offsets, choices' values and the number of registers of each kind that a record
  takes are compared with what GCC compiles, on generated declarations. Where there's no GCC, they're
  compared with digests of what it gave before. So are the alignments of short chains of typedefs
  with qualifiers.
- Which functions are public is tried on random trees of headers and macros, where there's a GCC to
  preprocess them.
- Listings and printed reports are compared with the plain model in src/model, on generated libraries
  and edits. Those have recursive types, bit-fields, anonymous members, attributes, typedefs,
  callbacks, explicit values, choices that move to another enum, reserved fields, undefined records
  and results. The list of breaks has to match exactly, and so do the closing lines. Each chain has
  to be real and shortest.
- Each root cause has to be true of the declaration that it names, and the break has to depend on
  that. One edit has to give one cause. These two tests skip renamed types, and the edits that
  NOTES.md says may be listed otherwise. Which of several edits to one type gets the blame has only
  example tests, and is sometimes wrong. Examples are also all that covers reports on `long double`
  and on callbacks without a typedef.
- On generated libraries, a policy has to give the report that editing the releases would, with or
  without redirects. `accept` entries have to hide what a plain search of the printed report finds,
  and `compare` has to pass once what `accept` prints is appended.
- Releases with 100,000 records, fields, choices or levels of nesting by name are run through the
  built program. Each takes about a second or less. A report can be far larger than its input, since
  every type that broke gets its whole chain. Some shapes take quadratic time, such as a long chain
  of typedefs of which every link is used: 10,000 links take about a second. A policy of 600,000
  lines for 200,000 functions takes about 3 seconds, and so does one with 200,000 redirects. Each
  pattern with a `*` is tried on every function.

## The code
Each stage in src/ feeds the next: lexer and parser (with markers, constant and layout) build a
release, policy (with patterns) chooses its functions and marks its handles, redirects puts kept
functions under their old names, walk (with namesakes) pairs up two releases' types, compare (with
alternatives) finds the breaks and their causes, accepting takes out those that were meant, and report
prints the rest. The claims about a comparison are at the top of `walk`, `compare` and
`Comparison.add_change`. Their terms are defined in walk_rules and measures. Those about a policy are
at the top of `Policy.apply`, `redirects.find`, `redirects.follow` and `accept`.
