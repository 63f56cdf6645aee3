# Reviews

## 2027-01-06, after redirects were added
Tried on the built program:
- About 60 pairs of releases written by hand, on redirects, handles, reserved fields, enums and
  `accept`, and input through pipes and links, with output to a full disk.
- 1,766 installed headers that GCC accepts, through `cc -E -P`. For the 1,692 that were read, GCC
  agreed with each size, alignment and whole-byte offset of a tagged type, and each choice's value.
  The other 74 were refused, 60 of them with errors like those of bug 3.
- 48,000 random pairs with policies. None panicked, and appending what `accept` printed always gave
  exit code 0. In the 15,000 that were tried so, renaming every function and redirecting to it left
  the report the same.
- 100,000 redirects with as many handles took under a second, and 2,000 patterns with a `*` on 50,000
  functions took 4 seconds.

### Bugs, worst first
**1. A library's own functions are skipped if a system header's macro declares them.** This is the
old lib.h, in the library's own folder. The new one has `ASN1_INTEGER *version;` before `id`. Run each
through `cc -E`, as README.md says, and compare them.

    #include <openssl/asn1.h>
    typedef struct ticket_st { ASN1_INTEGER *id; ASN1_TIME *expires; } TICKET;
    DECLARE_ASN1_FUNCTIONS(TICKET)
    int ticket_version(void);

- Right: exit code 1, since `id` moved from 0 to 8, `expires` from 8 to 16, and the size grew from 16
  to 24. `TICKET_new`, `TICKET_free` and three more are declared in lib.h, which is no system header,
  so rule 3 applies. The policy `public *TICKET*` does give that report.
- It printed `No breaks.` and `Compared 1 function, 0 records and 0 enums.`, and exited with 0. It
  does the same if the new release drops the `DECLARE` line, and so removes five functions.
- To see it without OpenSSL, put `#define DECLARE(T) void T##_free(struct T *p);` in a folder that's
  named by `-isystem`, and write `DECLARE(t)`.

**2. When a handle is renamed, a function that's given the wrong handle goes unreported if it comes
first.**

    /* old */                          /* new */
    struct db; struct cur;             struct xdb; struct cur;
    void db_sync(struct db *d);        void db_sync(struct cur *d);
    struct db *db_open(void);          struct xdb *db_open(void);
    void db_close(struct db *d);       void db_close(struct xdb *d);
    struct cur *cur_new(void);         struct cur *cur_new(void);

- Right: a break in `db_sync`, `struct db * -> struct cur *`. Old programs pass it a database, and it
  now takes a cursor. NOTES.md only allows a renaming if all the handle's uses get the same new name,
  and rule 6 has each break listed. With `db_sync` as the last line, that's the one break reported.
- It reported `db_open` and `db_close`, each as `struct db * -> struct xdb *`, and never named
  `db_sync`. Those two read as the renaming that was meant. Once they're accepted, it prints
  `No breaks.` and exits with 0.

**3. Ordinary headers are refused as bad syntax.** A library can't be checked at all if its header
includes libxml2's parser.h, X11's Intrinsic.h or brotli's decode.h. Compare any of these lines, which
are cut down from those, with itself:

    typedef void *(__attribute__((alloc_size(1))) *alloc_fn)(unsigned long size); void set(alloc_fn f);
    void set(void (*handler)(void) __attribute((noreturn)));
    void f(int n, char a[(n)]);

- Right: `No breaks.` GCC accepts them, they hold only pointers, and none has anything that README.md
  or NOTES.md lists as refused. `alloc_size` and `noreturn` are taken in other places, as is `a[n]`.
- It exited with 2, and said `expected a type, but found '*'`, `expected ')', but found '__attribute'`
  and `expected a constant, but found 'n'`. It also refuses `a[2*n]` and `a[n][m]` as parameters.

**4. A cause's line is wrong when a release drops its own typedef for a built-in one.** The old
release is `typedef int ssize_t; ssize_t f(void);`, and the new one is just `ssize_t f(void);`.

- Right: the break, at a line that has to do with it. NOTES.md gives a removal its line in the old
  file.
- It printed `typedef ssize_t changed (new.h:9)`, though new.h has one line. Replacing
  `typedef int bool;` by `#include <stdbool.h>` always gives line 2, whatever is there.

### Gaps for the owner to decide
Each of these gave `No breaks.` and exit code 0, and could hurt old programs. All but the last follow
from README.md or NOTES.md, or nearly do.
- **A stale redirect hides real breaks.** With `redirect f to f_v1`, and an old release that already
  has both with one signature, `f` may change in any way. Programs built against that release call
  `f`, and the entry isn't listed as unused. NOTES.md's first question only mentions false breaks.
- **A choice's value may be given another meaning.** `enum m { READ, WRITE, APPEND }` may become
  `{ READ, WRITE, DELETE }`, as a renaming. A kept copy's choices always need new names, so a redirect
  to `enum m_v1 { WRITE_V1, READ_V1 }` passes for `{ READ, WRITE }` too.
- **A real field that's named `reserved` isn't checked.** In `struct stats { long used; long
  reserved; }`, it may become a `double`. No policy can turn that off.
- **Accepting a change of parameters can hide a record's breaks.** `f(struct o *p)` becomes
  `f(struct o *q, int)`, that's accepted, and two fields of `struct o` swap. NOTES.md says this only of
  unnamed parameters, and README.md's warning doesn't mention parameters.
- **A caller's buffer may become a handle,** as when `fill(void *buf)` becomes `fill(struct a *buf)`.
- **These aren't compared:** an enum whose choices are passed as plain ints, an exported variable's
  record, and a handle whose fields a `static inline` function in the header reads.
- **A function may lose `noreturn`,** though old callers have no code after the call. No page says so.
