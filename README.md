# abicheck

abicheck tells the maintainer of a C library whether a new release would break programs that were
compiled against the old one. It reads the headers of both releases, lays out their records as GCC
does on x86-64 Linux, and follows every type that the public functions reach. It then lists each
break, with its old and new values, under the edit that caused it.

It's proved that a release compared with itself has no findings. It's also proved that if no break is
found, then no offset, size or choice's value has changed in the types that the public functions reach,
leaving out handles and reserved fields. Reading the headers, the other kinds of break and the report's
text are only tested. Later sections give the [known limits](#known-limits), and say exactly
[what's proved](#whats-proved-and-whats-tested).

## Checking a release
Build the program with `stet release -o out/abicheck`. The commands below run from the top of this
project, on the two releases of a small library in example/.

**1. Run each release's header through the preprocessor.**

```sh
cc -E example/old.h -o out/old.i
cc -E example/new.h -o out/new.i
```

**2. Compare them.** The exit code is 0 if nothing breaks, and 1 if something does, as here. It's 2 if
a file can't be read or understood, or if the old release has no public function.

```sh
out/abicheck compare out/old.i out/new.i
```

```text
1. struct canvas: field dirty was added (out/new.i:10)
   struct canvas, which callers allocate
     via canvas_open() > result: struct canvas *
     offset of dirty: absent -> 8
     size: 8 -> 12

2. struct point: field z was added (out/new.i:14)
   struct point, which callers embed
     via canvas_draw() > parameter shapes: struct shape * > field origin: struct point
     offset of z: absent -> 8
     size: 8 -> 12
   struct shape, which callers allocate
     via canvas_draw() > parameter shapes: struct shape *
     offset of blend: 8 -> 12

3. function canvas_open: its parameters changed (out/new.i:22)
   function canvas_open
     via canvas_open()
     parameters: (int width, int height) -> (int width, int height, int flags)

4. function _canvas_flush was removed (out/old.i:24)
   function _canvas_flush
     via _canvas_flush()
     signature: void (struct canvas *) -> absent

7 breaks from 4 root causes.
Compared 3 functions, 3 records and 1 enum.
```

Each numbered line is an edit, with its line in the preprocessed file. Under it are the types and
functions that it broke, and `via` shows how an old program reaches each. Sizes and offsets are in
bytes.

**3. Write a policy for what the headers can't say.** Three of those four edits are harmless, and
example/abi.policy says why.

```sh
cp example/abi.policy out/abi.policy
cat out/abi.policy
```

```text
# Only the library itself calls these.
private _canvas_*
# Callers only hold a pointer to a canvas.
opaque struct canvas
# Old programs are linked to the version that was kept for them.
redirect canvas_open to canvas_open_v1
```

With that policy, only the real breaks are left.

```sh
out/abicheck compare out/old.i out/new.i --policy out/abi.policy
```

```text
1. struct point: field z was added (out/new.i:14)
   struct point, which callers embed
     via canvas_draw() > parameter shapes: struct shape * > field origin: struct point
     offset of z: absent -> 8
     size: 8 -> 12
   struct shape, which callers allocate
     via canvas_draw() > parameter shapes: struct shape *
     offset of blend: 8 -> 12

3 breaks from 1 root cause.
Compared 2 functions, 2 records and 1 enum.
Held only by handle, and free to change: struct canvas.
Left out: 1 private function and 0 accepted breaks.
```

**4. Mend those breaks, or accept them if you meant them.** `accept` prints a policy entry for each
break that `compare` would print, and exits with 0.

```sh
out/abicheck accept out/old.i out/new.i --policy out/abi.policy
```

```text
# struct point: field z was added
accept struct point: offset of z: absent -> 8
accept struct point: size: 8 -> 12
accept struct shape: offset of blend: 8 -> 12
```

Once you append those lines to the policy, `compare` exits with 0, until something else breaks.

```sh
out/abicheck accept out/old.i out/new.i --policy out/abi.policy >> out/abi.policy
out/abicheck compare out/old.i out/new.i --policy out/abi.policy
```

```text
No breaks.
Compared 2 functions, 2 records and 1 enum.
Held only by handle, and free to change: struct canvas.
Left out: 1 private function and 3 accepted breaks.
```

To see one release's sizes, offsets and values, run `out/abicheck layout out/new.i`.

## What's compared
A release is a file of C declarations. It may have structs, unions, enums, typedefs and functions,
with arrays, callbacks, bit-fields, anonymous members, constant expressions, and the `packed` and
`aligned` attributes. `bool`, `size_t`, `va_list` and the exact-width integers are built in, so a
header with no macros or includes of its own can skip `cc -E`.

**The comparison starts from the public functions.** A function is public unless it's `static`, it's
in a system header, or a policy says otherwise. Exported variables aren't compared, and nor are the
types that no public function reaches.

**A handle may change freely,** along with whatever only it leads to. A record is a handle if the old
release never defines it, or if it's marked opaque. You can mark it in the policy, or write `opaque`
before `struct` or `union` in the old header, by way of a macro that's empty when the library is
compiled. Callers are taken to allocate every other record, even if the library only returns pointers
to it.

Only the public functions can overrule a mark, by showing that callers pass the record by value, embed
it, or pass an array of it. It's still a handle if it's held by value in a variable, in a `static
inline` function, or in a record that no public function reaches.

**Nothing is compared behind something that's already broken.** If a function or a field was removed,
or a field, a parameter or a result has another kind of type, then the types that only it led to
aren't checked. Nor are those behind a parameter that's unnamed or renamed, if its list's length
changed. They're checked once you mend that break, but not if you accept it.

**Line markers tell the library's functions from the system's,** so keep the ones that `cc -E` writes.
A declaration belongs to the header that it stands in, whichever macro wrote it. If the library's own
headers are installed in a system folder, copy them out and use `-I`, or call their functions `public`
in a policy. Otherwise those functions are skipped. An old release that's left with none is refused,
but there's no warning if only some are skipped, so check the report's count of functions.

## Writing a policy
A policy has one entry on each line. Blanks around a line, empty lines and lines that start with `#`
are ignored, and any other line that isn't an entry gives exit code 2. `--policy FILE` is optional for
both `compare` and `accept`. If the file doesn't end with a line break, add one before you append to it.

- **`private PATTERN` and `public PATTERN` choose the functions.** A pattern matches a function's whole
  name as the report gives it, and `*` stands for any run of characters. The last entry that matches
  decides, in both releases. A private function isn't counted, starts no chain and overrules no mark.
  `public` also brings in functions of system headers, but never a `static` one. Keep such a pattern
  narrow, since the C library may declare one symbol with two types, as with `stat64`, and bringing
  that in is refused.
- **`opaque struct NAME` and `opaque union NAME` mark a handle,** as if the old release had. They mark
  each old record that the report would name so. That includes one that only goes by NAME once it's
  marked, as in `typedef struct { … } *NAME;`.
- **`redirect NAME to OTHER` says that old programs now call OTHER.** The old release's NAME is compared
  with the new release's OTHER, and not with its NAME, which may be gone. Both are whole names as the
  report gives them. NAME has to be an old public function. OTHER may be private or in a system header,
  but not `static`, and an old public OTHER is compared with it too. The report and `accept` entries
  still say NAME, with OTHER's lines.

  An entry lapses if the old release declares OTHER too and the new one still declares NAME, since that
  old release's programs call NAME itself. A private function or one in a system header counts as
  declared, and a `static` one doesn't. Of the entries for one NAME that could apply and haven't
  lapsed, the last decides. Entries don't chain.
- **`accept SUBJECT: BREAK` hides one break that reads exactly so.** SUBJECT is the line above `via`,
  without any `, which …`, and BREAK is the break's own line. Where several read the same, entries
  take them in the report's order.

With a policy, the report ends by counting the private functions and accepted breaks. Then it lists
each entry that accepts no break, names no old record, redirects nothing, or matches no old function
that isn't `static`. Those unused entries don't change the exit code.

## Known limits
**These changes can hurt old programs, and aren't reported.**
- An array length that isn't constant counts as no length. So the parameter `char out[n]` may become
  `char out[n * 2]`, and `double (*m)[cols]` may become `double (*m)[rows]`.
- A choice that takes the value of one that's gone is taken for a renaming, so the value may get another
  meaning. `{ READ, WRITE, APPEND }` may become `{ READ, WRITE, DELETE }`. In the same way, a copy
  that's kept for a redirect passes for `{ READ, WRITE }` even if it's `{ WRITE_V1, READ_V1 }`.
- An unrelated type may be taken for a renamed one. `f(enum color)` may become `f(enum size)` if only
  the new release has `enum size`. A handle whose name is gone may be merged into a type that was
  already there.
- A real field that's named `reserved` isn't checked, so it may go from `long` to `double`. A field may
  also be taken out of use by giving it that name.
- A `void *` for a caller's buffer may become a handle, as when `fill(void *)` becomes
  `fill(struct a *)`.
- A function may lose `noreturn`, or become `inline` and so have no symbol.
- Nothing compares an enum whose choices are only passed as plain ints, an exported variable's record,
  or a handle whose fields a `static inline` function reads.
- An accepted break hides those behind it. If you accept that `f(struct o *p)` became
  `f(struct o *q, int)`, and nothing else leads to `struct o`, then its fields may move.
- A callback goes by its signature, as in `callback void (int)`. So an `accept` entry that was written
  for one callback can hide the same change in another.

**These changes are reported wrongly.**
- With two edits to one type, a break may be listed under the one that didn't cause it. If
  `{ int a; char b; }` becomes `{ int x; int a; char b; char y; }`, the new size is listed under `y`,
  though it's `x` that needs the room.
- A record that's only named by an aligned typedef is given its alignment without that typedef, in
  `layout` too. So `typedef struct { float v[4]; } vec __attribute__((aligned(16)));` is said to be
  aligned to 4, and moving the attribute into the record gives the false break `alignment: 4 -> 16`.
- A union that renames one member and gains another may get a false break. If `{ long i; double d; }`
  becomes `{ void *p; long integer; double d; }`, then `i` is said to have become a `void *`.
- If a release drops its own typedef for a built-in one, such as `typedef int ssize_t;`, the break is
  right but its cause has a wrong line.

**These are refused, though GCC takes them.**
- The checker doesn't lay out `#pragma pack`, or vector, complex and atomic types.
- It refuses an attribute that it doesn't know. One is `transparent_union`, which <sys/socket.h>,
  <netinet/in.h> and <netdb.h> have under `-D_GNU_SOURCE`.
- It doesn't read the parameter `a[n][m]`, `sizeof` of an expression, a label that's spelled `asm` with
  no underscores, or an enum that's named before it's defined.
- It can't work out a constant such as `'abcd'`, or one with an overflow in the branch that `?:` doesn't
  take, as in `32 >= 32 ? ~0u : (1u << 32) - 1`.

## What's proved, and what's tested
The proofs start from what the parser has read, and stop before a break is put into words. They cover
the runs that finish, and rely on Stet's own library. Those on handles, numbers and chains are about the
releases after the policy has left out private functions, marked handles and applied redirects.

### These rules are proved
- **A release compared with itself has no findings,** whatever the policy. The same text twice exits
  with 0, unless it or the policy is refused, or the output can't be written. That it still does if
  the comments or spacing differ is only tested.
- **`compare` only exits with 0** if it compared the old text with the new one, found nothing that
  the policy doesn't accept, and compared at least one public function. A function whose removal is
  accepted counts as compared.
- **An `accept` entry hides at most one break,** and only one that reads exactly as it does. Every
  other break that was found stays under its own cause. That the entry takes the first such break is
  only tested, and so are the entries that `accept` writes.
- **A policy changes no layout.** It leaves out no function unless a `private` entry matches it, and
  marks or renames no record unless an `opaque` entry names it. What a pattern matches, which pattern
  wins and which typedef names a handle are only tested.
- **An old public function is redirected exactly when an entry names it,** the new release declares
  that entry's target, and the entry hasn't lapsed. The last such entry decides. The target then stands
  under the old name, and no other function or type in the new release changes. That a `static`
  function doesn't count as declared is only tested.
- **A record that public functions only reach through handles isn't compared.** A handle that keeps its
  name counts as the same type whatever its record now holds, unless a typedef realigns the pointer.
  That the report then says nothing of it is only tested. So are handles that are renamed, split or
  swapped, in any order of the functions, and pointers to handles and arrays of them.
- **The numbers are exact.** A record's or an enum's reported size and alignment, a field's offset and a
  choice's value are those that the checker worked out for each release. A field or a choice is only
  `absent` if its type doesn't have that name. A choice that got another value in another enum is
  reported with that value.
- **The chains are real.** Each type that's compared has a chain from a public function, in which each
  link is a parameter, a result or a field that leads to the next in the old release. That it's a
  shortest one is only tested.
- **If no break at all is found, no number was missed.** Then no public function is gone, and every
  record, enum and callback that they lead to was compared, however deep, except through handles and
  reserved fields. Each record and enum has its old size, and each record its old alignment. Each
  choice, and each field that isn't reserved, has its old value or offset, or its name is gone and
  another has that number. No enum of the new release gives one of those choices another value. **This
  says nothing once there's a break, even one that you've accepted.** That every other break is then
  listed is only tested.
- **Two kinds of crash can't happen.** The checker always finds a cause for a renumbered choice or a
  resized enum, and can always follow a chain's links. That it's the right cause is only tested.
- **A record is laid out as the ABI says,** given each member's size and alignment. Members lie inside
  the record, and a union's all start at 0. A struct's are in order and never overlap, and each is at
  the first offset that the ABI allows, so a bit-field only straddles its unit if it's packed. The
  record's alignment is the strictest that's asked for, and its size is the least multiple of that which
  holds everything. A record isn't refused as too large if it would fit with the most padding that it
  could need.

### Those rules share these gaps
- **Reading the files is only tested.** That includes which functions are public, which records are
  marked opaque, and which fields count as reserved. It also includes refusing two fields or two choices
  of one name, which the proofs about offsets and values take for granted.
- **That the numbers are GCC's is only tested.** Placing a record's members is proved. The sizes of
  numbers and arrays, constant expressions, attributes, and the offsets of an anonymous member's fields
  aren't.
- **Which new function or type an old one is compared with is only tested.** So it's proved that a
  redirect's target takes the old name, but not that the old function is then compared with it.
- **Every other kind of break is only tested.** No proof says that the checker finds, or rightly
  reports, a changed parameter list, a new field in padding or elsewhere, or another type for a field, a
  parameter or a result. Nor does any cover registers, a bit-field's width or sign, or a typedef's
  alignment.
- **The report's text is only tested,** including its line numbers, its counts and the unused entries.

Every run checks its indexes and arithmetic, that a break's old and new texts differ, and that an
enum's new sign has a cause. It also checks a few assumptions about what the parser built, such as that
a function has a signature and a field has a size. If one failed, the command would stop with exit
code 101.

### Everything else is only tested
- Sizes, alignments, offsets, choices' values and the number of registers of each kind that a record
  takes are compared with what GCC compiles, on generated declarations. Where there's no GCC, they're
  compared with digests of what it gave before. So are the alignments of short chains of typedefs
  with qualifiers.
- Which functions are public is tried on random trees of headers and macros, where there's a GCC to
  preprocess them.
- Listings and printed reports are compared with the plain model in src/model, on generated libraries
  and edits. Those have recursive types, bit-fields, anonymous members, attributes, typedefs,
  callbacks, explicit values, choices that move to another enum, reserved fields, undefined records
  and results. The list of breaks has to match exactly, and so do the closing lines. Each chain has
  to be real and shortest.
- Each root cause has to be true of the declaration that it names, and the break has to depend on
  that. One edit has to give one cause. These two tests skip renamed types, and the edits that
  NOTES.md says may be listed otherwise. Which of several edits to one type gets the blame has only
  example tests, and is sometimes wrong. Examples are also all that covers reports on `long double`
  and on callbacks without a typedef.
- On generated libraries, a policy has to give the report that editing the releases would, with or
  without redirects. `accept` entries have to hide what a plain search of the printed report finds,
  and `compare` has to pass once what `accept` prints is appended.
- Releases with 100,000 records, fields, choices or levels of nesting by name are run through the
  built program. Each takes about a second or less. A report can be far larger than its input, since
  every type that broke gets its whole chain. Some shapes take quadratic time, such as a long chain
  of typedefs of which every link is used: 10,000 links take about a second. A policy of 600,000
  lines for 200,000 functions takes about 3 seconds, and so does one with 200,000 redirects. Each
  pattern with a `*` is tried on every function.

## The code
Each stage in src/ feeds the next, and main.stet runs them in this order.
1. `lexer` and `parser` read a header into a `release`, with `markers`, `constant` and `layout`.
2. `preparing` applies the `policy` and its `redirects` to both releases.
3. `assessing` has `walk` pair up their types, `compare` find the breaks and their causes, and
   `accepting` take out those that were meant.
4. `report` prints the rest.

The claims about a whole run are at the top of `compare_sources`, and go on in `prepare` and `assess`.
Those about a comparison are at the top of `walk`, `compare` and `Comparison.add_change`, in terms that
walk_rules.stet and measures.stet define. Those about a policy are at the top of `Policy.apply`,
`redirects.find`, `redirects.follow` and `accept`.

The tests on what breaks are in src/breaks/, with a file for each kind of rule. The others are beside
their modules, and main.tests has those on the command line. The scripts in test/ run the built program,
and one of them runs this page's example. NOTES.md has the finer rules.
