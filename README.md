# abicheck

Compares two releases of a C library's declarations, and explains which changes would break programs
already compiled against the older one. It lays records out as GCC does on x86-64 Linux, follows
every type that the public functions reach, and lists each break under the edit that caused it.

    stet release -o out/abicheck
    out/abicheck compare example/old.h example/new.h

```text
1. enum blend: choice BLEND_MASK was added (example/new.h:5)
   enum blend
     via canvas_draw() > parameter shapes: struct shape * > field blend: enum blend
     value of BLEND_ALPHA: 1 -> 2
     value of BLEND_ADD: 2 -> 3

2. struct point: field z was added (example/new.h:7)
   struct point, which callers embed
     via canvas_draw() > parameter shapes: struct shape * > field origin: struct point
     offset of z: absent -> 8
     size: 8 -> 12
   struct shape, which callers allocate
     via canvas_draw() > parameter shapes: struct shape *
     offset of blend: 8 -> 12

5 breaks from 2 root causes.
Compared 2 functions, 2 records and 1 enum.
Held only by handle, and free to change: struct canvas.
```

Sizes and offsets are in bytes. The exit code is 0 if nothing breaks, 1 if something does, and 2 if
a file can't be read or understood. `out/abicheck layout example/new.h` prints one release's layouts.

## Writing a release
A release is a file of C declarations: structs, unions, enums, typedefs and functions, with arrays,
callbacks, bit-fields, anonymous members, constant expressions, and the `packed` and `aligned`
attributes. `bool`, `size_t`, `va_list` and the exact-width integers are built in. Every function
that isn't `static` is public.

**Handles.** A record is a handle if the old release never defines it, or writes `opaque` before
`struct` or `union`. It may then change freely, along with whatever only it leads to. That stops if
the public functions show that callers pass it by value, embed it, or pass an array of it. Callers
are taken to allocate every other record.

**Real headers.** Run a header with macros or includes through `cc -E` first, and keep the line
markers, which tell the library's functions from the system's. The report's line numbers are then
those of the preprocessed file. To mark a handle there, use a macro that's `opaque` for this run and
empty otherwise. `#pragma pack`, vector, complex and atomic types, and unknown attributes are refused.

## What's proved, and what's tested
**Proved,** of the function that places a record's members, whenever it gives a layout:
- Every member lies inside the record. A struct's are in order and never overlap, and a union's all
  start at 0.
- Every member but a bit-field starts at a multiple of its alignment, which is at least its type's
  unless it's packed.
- The record is as aligned as any member needs, and its size is a multiple of its alignment.

It's also proved that matching an unchanged list of fields, choices or parameters finds nothing
added, removed or reordered.

**Checked on every run:** a break's old and new values differ.

**Only tested:** everything else, including the parser and the report as a whole.
- Sizes, alignments, offsets, choices' values and the number of registers of each kind that a record
  takes are compared with what GCC compiles, on generated declarations.
- Printed reports are compared with a plain model, on generated libraries with recursive types. A
  release compared with itself has no findings, handles may grow, each changed number is reported
  once and exactly, every chain is real, and one edit gives one root cause. The model has no
  bit-fields, attributes, typedefs or callbacks, which have example tests.
- Releases with 100,000 records, fields, choices or levels of nesting by name are run through the
  built program. Each took under a second. A report can be far larger than its input, since every
  type that broke gets its whole chain.

## The code
Each stage in src/ feeds the next: lexer and parser (with constant and layout) build a release, walk
pairs up two releases' types, compare finds the breaks and their causes, and report prints them.
