# Reviews

## 2027-01-06, after redirects were added
Tried on the built program:
- About 60 pairs of releases written by hand, on redirects, handles, reserved fields, enums and
  `accept`, and input through pipes and links, with output to a full disk.
- 1,766 installed headers that GCC accepts, through `cc -E -P`. For the 1,692 that were read, GCC
  agreed with each size, alignment and whole-byte offset of a tagged type, and each choice's value.
  The other 74 were refused, 60 of them with errors like those of bug 3.
- 48,000 random pairs with policies. None panicked, and appending what `accept` printed always gave
  exit code 0. In the 15,000 that were tried so, renaming every function and redirecting to it left
  the report the same.
- 100,000 redirects with as many handles took under a second, and 2,000 patterns with a `*` on 50,000
  functions took 4 seconds.

### Bugs, worst first
**1. A library's own functions are skipped if a system header's macro declares them.** This is the
old lib.h, in the library's own folder. The new one has `ASN1_INTEGER *version;` before `id`. Run each
through `cc -E`, as README.md says, and compare them.

    #include <openssl/asn1.h>
    typedef struct ticket_st { ASN1_INTEGER *id; ASN1_TIME *expires; } TICKET;
    DECLARE_ASN1_FUNCTIONS(TICKET)
    int ticket_version(void);

- Right: exit code 1, since `id` moved from 0 to 8, `expires` from 8 to 16, and the size grew from 16
  to 24. `TICKET_new`, `TICKET_free` and three more are declared in lib.h, which is no system header,
  so rule 3 applies. The policy `public *TICKET*` does give that report.
- It printed `No breaks.` and `Compared 1 function, 0 records and 0 enums.`, and exited with 0. It
  does the same if the new release drops the `DECLARE` line, and so removes five functions.
- To see it without OpenSSL, put `#define DECLARE(T) void T##_free(struct T *p);` in a folder that's
  named by `-isystem`, and write `DECLARE(t)`.

**2. When a handle is renamed, a function that's given the wrong handle goes unreported if it comes
first.**

    /* old */                          /* new */
    struct db; struct cur;             struct xdb; struct cur;
    void db_sync(struct db *d);        void db_sync(struct cur *d);
    struct db *db_open(void);          struct xdb *db_open(void);
    void db_close(struct db *d);       void db_close(struct xdb *d);
    struct cur *cur_new(void);         struct cur *cur_new(void);

- Right: a break in `db_sync`, `struct db * -> struct cur *`. Old programs pass it a database, and it
  now takes a cursor. NOTES.md only allows a renaming if all the handle's uses get the same new name,
  and rule 6 has each break listed. With `db_sync` as the last line, that's the one break reported.
- It reported `db_open` and `db_close`, each as `struct db * -> struct xdb *`, and never named
  `db_sync`. Those two read as the renaming that was meant. Once they're accepted, it prints
  `No breaks.` and exits with 0.

**3. Ordinary headers are refused as bad syntax.** A library can't be checked at all if its header
includes libxml2's parser.h, X11's Intrinsic.h or brotli's decode.h. Compare any of these lines, which
are cut down from those, with itself:

    typedef void *(__attribute__((alloc_size(1))) *alloc_fn)(unsigned long size); void set(alloc_fn f);
    void set(void (*handler)(void) __attribute((noreturn)));
    void f(int n, char a[(n)]);

- Right: `No breaks.` GCC accepts them, they hold only pointers, and none has anything that README.md
  or NOTES.md lists as refused. `alloc_size` and `noreturn` are taken in other places, as is `a[n]`.
- It exited with 2, and said `expected a type, but found '*'`, `expected ')', but found '__attribute'`
  and `expected a constant, but found 'n'`. It also refuses `a[2*n]` and `a[n][m]` as parameters.

**4. A cause's line is wrong when a release drops its own typedef for a built-in one.** The old
release is `typedef int ssize_t; ssize_t f(void);`, and the new one is just `ssize_t f(void);`.

- Right: the break, at a line that has to do with it. NOTES.md gives a removal its line in the old
  file.
- It printed `typedef ssize_t changed (new.h:9)`, though new.h has one line. Replacing
  `typedef int bool;` by `#include <stdbool.h>` always gives line 2, whatever is there.

### Gaps for the owner to decide
Each of these gave `No breaks.` and exit code 0, and could hurt old programs. All but the last follow
from README.md or NOTES.md, or nearly do.
- **A stale redirect hides real breaks.** With `redirect f to f_v1`, and an old release that already
  has both with one signature, `f` may change in any way. Programs built against that release call
  `f`, and the entry isn't listed as unused. NOTES.md's first question only mentions false breaks.
- **A choice's value may be given another meaning.** `enum m { READ, WRITE, APPEND }` may become
  `{ READ, WRITE, DELETE }`, as a renaming. A kept copy's choices always need new names, so a redirect
  to `enum m_v1 { WRITE_V1, READ_V1 }` passes for `{ READ, WRITE }` too.
- **A real field that's named `reserved` isn't checked.** In `struct stats { long used; long
  reserved; }`, it may become a `double`. No policy can turn that off.
- **Accepting a change of parameters can hide a record's breaks.** `f(struct o *p)` becomes
  `f(struct o *q, int)`, that's accepted, and two fields of `struct o` swap. NOTES.md says this only of
  unnamed parameters, and README.md's warning doesn't mention parameters.
- **A caller's buffer may become a handle,** as when `fill(void *buf)` becomes `fill(struct a *buf)`.
- **These aren't compared:** an enum whose choices are passed as plain ints, an exported variable's
  record, and a handle whose fields a `static inline` function in the header reads.
- **A function may lose `noreturn`,** though old callers have no code after the call. No page says so.

## 2027-01-06, a second look at the same code
Bugs 1 to 4 are still open, so the numbers go on from there. Tried on the built program:
- About 70 pairs written by hand, on unions, tags and typedefs, array parameters and alignment.
- 36,676 random structs, unions and enums with two edits each, to see which edit gets the blame.
- 12,600 placings of `packed`, `aligned`, `_Alignas` and `mode`. For the 4,166 that both it and GCC
  read, they agreed on the size, alignment and offsets of the struct that holds the type.
- 42 system headers with their line markers, under seven sets of flags. Where it read them, it counted
  just the library's own function.
- 30,000 real headers that were cut short or damaged, and ten shapes nested 50,000 deep or more. None
  panicked. Enums of 50,000 choices that were split up or removed took under a second.

### Bugs, worst first
**5. An anonymous union may grow into old padding, with no break.**

    /* old */ struct req { long id; union { short port; char tag; }; };
    /* new */ struct req { long id; union { short port; char tag; int port32; }; };
    int send_req(struct req *r);  /* in both */

- Right: a break. NOTES.md lets a union gain a member "unless that changes its size", which went from
  2 to 4, and says that a new field in old padding is a break. With GCC, an old caller that set `port`
  to 80 in used memory gave the new library a `port32` of 1431634000. If the union is a field with a
  name, `size: 2 -> 4` is reported.
- It printed `No breaks.` and exited with 0. It does the same when `long id; int flags;` becomes
  `long id; union { int flags; long flags64; };`, and when `int a; char reserved;` becomes
  `int a; union { char reserved; int flags; };`, which takes more than the reserved room.

**6. An array parameter's length isn't compared if it begins with another parameter.** The old release
is `void hex(int n, char out[n]);`, and the new one is `void hex(int n, char out[n * 2]);`.

- Right: a break, or a refusal under rule 7. NOTES.md says that an array parameter "breaks if both
  releases give it a length and those differ", and old callers' buffers are now half as long as they
  need to be. `out[16]` to `out[32]` is reported.
- It printed `No breaks.` and exited with 0. It does the same when the last parameter of
  `void fill(int rows, int cols, double (*m)[cols]);` becomes `double (*m)[rows]`, which resizes each row.

**7. One type put in place of another goes unreported if a tag is added or renamed too.**

    /* old */                                /* new */
    typedef enum { RED, GREEN } color;       typedef enum { RED, GREEN } color;
    typedef enum { SMALL, LARGE } size;      typedef enum size_e { SMALL, LARGE } size;
    void paint(color c);                     void paint(size c);
    void resize(size s);                     void resize(size s);

- Right: a break in `paint`, which old programs pass a color. Both releases declare `color` and `size`,
  and NOTES.md says "If both releases declare both names, it's a change of type." Without the new tag,
  which no compiled program can see, `enum color -> enum size` is reported.
- It printed `No breaks.` and exited with 0. So it does for records. Given
  `typedef struct _Point { int x, y; } Point;` and `typedef struct _Size { int w, h; } Size;`,
  `place(Point *p)` may become `place(Size *p)` in the release that drops the tags' underscores.

**8. With two edits to one type, a break may be listed under the one that didn't cause it.** In 1,125
of the 36,676 pairs, a number was blamed on an edit that makes no difference to it, with or without
the other edit. Rule 6 forbids that. These aren't edits that add up, for which NOTES.md has a rule.
In each case here, a public function takes the type or a pointer to it.

- `struct s { int a; char b; }` becomes `{ int x; int a; char b; char y; }`. `size: 8 -> 12` belongs
  under `field x was added`, since `x` alone gives 12 and `y` alone gives 8. It's listed under `y`.
- `enum e { A, B, C }` becomes `{ B, A, Y, C }`. `value of C: 2 -> 3` belongs under `choice Y was
  added`, since the swap leaves `C` at 2. It's listed under `its choices were reordered`, and the
  report never mentions `Y`.
- `struct s { long a, b; int c; }` becomes `{ long b, a, y; int c; }`. `offset of c: 16 -> 24` belongs
  under `field y was added`. It's listed under `its fields were reordered`.

**9. A record that's only named by an aligned typedef gets a false break, with a wrong old value.**

    /* old */ typedef struct { float v[4]; } vec __attribute__((aligned(16))); void f(vec *p);
    /* new */ typedef struct { _Alignas(16) float v[4]; } vec; void f(vec *p);

- Right: `No breaks.` GCC gives `vec` a size and an alignment of 16 in both, and rule 4 asks for the
  compiler's values. The record has no other name for callers to use.
- It reported `alignment: 4 -> 16` for `struct vec`, and exited with 1. `layout` also says that the old
  one is `aligned to 4`.

**10. A union that renames one member and gains another may get a false break.** With
`void set(union value *v);`, `union value { long i; double d; }` becomes
`{ void *p; long integer; double d; }`.

- Right: `No breaks.` NOTES.md allows both edits. That's the answer if `p` is written after `integer`,
  which is the same layout.
- It reported `type of field i: long -> void *`, and exited with 1.

**More inputs for bug 3.** GCC accepts each of these, no page lists it as refused, and it gave exit
code 2:
- Any header that includes <wchar.h>, through `cc -O2 -E`: `expected ';', but found '__asm'`.
- `typedef enum e e_t; enum e { A };`: `enum e isn't defined`.
- `enum e { A = 'abcd' };`: `expected a constant`.
- `enum e { A = 32 >= 32 ? ~0u : (1u << 32) - 1 };`, as a macro for masks gives: `1 << 32 has no value`.

### Gaps for the owner to decide
These follow from README.md or NOTES.md. All but the last two gave `No breaks.` and exit code 0.
- **An enum may be replaced by an unrelated new one,** as a renaming, even though the old one is still
  declared. `f(enum color)` may become `f(enum size)` if only the new release has `enum size`.
- **A handle may be merged into a type that was already there,** as a renaming. If `struct h` is gone,
  `f(struct h *)` may now take another of the old handles, or a record that callers allocate.
- **An `accept` entry may hide a break in another callback.** The entry written for an `int` that became
  a `long` in `typedef void (*log_fn)(int)` only says `callback void (int)`. It hides that change in an
  `exit_fn` instead, if `log_fn` is unchanged, and isn't listed as unused.
- **A field may be taken out of use** by renaming it `reserved`, though old programs still rely on it.
- **A function may become `inline`,** without `static`, though the library may then have no symbol for it.
- **With `-D_GNU_SOURCE`, a header that includes <sys/socket.h> is refused,** for `transparent_union`.
  So is one that includes <netinet/in.h> or <netdb.h>.
- **NOTES.md reads otherwise than the program behaves, in two harmless places.** A new negative choice
  changes its enum's sign, but is only a break in a bit-field. And `its definition was removed` has its
  line in the new file, and not the old.
