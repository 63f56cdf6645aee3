#!/usr/bin/env python3
"""Compares releases far larger and deeper than any real header. Pass a size to try another."""
import os
import subprocess
import sys
import time
from pathlib import Path

SIZE = int(sys.argv[1]) if len(sys.argv) > 1 else 100_000
SYSTEM_HEADER = '# 1 "lib.h" 3'


def write_releases(older, newer):
    Path("old.h").write_text(older)
    Path("new.h").write_text(newer)


def compare(name, lines, old_text, new_text, verdict):
    """Compares a release with itself, and then with a copy that has one edit."""
    source = "\n".join(lines)
    write_releases(source, source.replace(old_text, new_text, 1))

    for other, code, expected in [("old.h", 0, "No breaks."), ("new.h", 1, verdict)]:
        start = time.monotonic()
        run = subprocess.run(
            [os.environ["PROGRAM"], "compare", "old.h", other], capture_output=True, text=True, timeout=120
        )
        assert (run.returncode, run.stderr) == (code, ""), f"{name}: {run.returncode} {run.stderr}"
        assert expected in run.stdout.splitlines(), f"{name}: {run.stdout[-300:]}"
        print(f"{name}, {len(source) >> 20} MB, against {other}: {time.monotonic() - start:.2f} s")


def records(template):
    return [template.replace("THIS", str(n)).replace("LAST", str(n - 1)) for n in range(1, SIZE + 1)]


compare(
    "many functions",
    ["struct base { int x; };"]
    + records("struct rTHIS { struct base b; int a, c; char *s; };\nint fTHIS(struct rTHIS *r, int n);"),
    "int x;", "int x, y, z;", f"{3 + 4 * SIZE:,} breaks from 1 root cause.",
)
compare(
    "a ring of pointers",
    [f"struct r0 {{ struct r{SIZE} *p; int x; }};"]
    + records("struct rTHIS { struct rLAST *p, *q; };") + [f"void f(struct r{SIZE} *);"],
    "int x;", "float x;", "1 break from 1 root cause.",
)
compare(
    "unions in unions",
    ["union r0 { float x; };"] + records("union rTHIS { union rLAST a, b; };") + [f"void f(union r{SIZE});"],
    "float x;", "float x; int y;", "1 break from 1 root cause.",
)
compare(
    "one wide record",
    ["struct r { int x;"] + records("int mTHIS;") + ["}; void f(struct r *);"],
    "int x;", "int x, y;", f"{SIZE + 2:,} breaks from 1 root cause.",
)
compare(
    "one long enum",
    ["enum e { X,"] + records("CTHIS,") + ["}; void f(enum e);"],
    "X,", "X, Y,", f"{SIZE:,} breaks from 1 root cause.",
)
compare(
    "many choices that move",
    ["enum e { X, Y,"] + records("CTHIS,") + ["}; void f(enum e);"],
    "Y,", "Y }; enum other {", f"{SIZE:,} breaks from {SIZE:,} root causes.",
)
compare(
    "callbacks of callbacks",
    ["typedef void (*t0)(int);"] + records("typedef void (*tTHIS)(tLAST, tLAST);") + [f"void f(t{SIZE});"],
    "(int)", "(long)", "1 break from 1 root cause.",
)
compare(
    "many anonymous unions",
    ["struct r { long id; union { short x; };"] + records("long pTHIS; union { short mTHIS; };")
    + ["}; void f(struct r *);"],
    "short x;", "short x; int y;", "1 break from 1 root cause.",
)
compare(
    "many variable lengths",
    records("int gTHIS; void fTHIS(int n, char a[2 * n], char (__attribute((unused)) *b)[(gTHIS)]);"),
    "int n", "long n", "1 break from 1 root cause.",
)


def run_with_policy(name, command, entries, code, other="new.h"):
    with open("abi.policy", "w") as policy:
        policy.write("".join(f"{entry}\n" for entry in entries))

    start = time.monotonic()
    run = subprocess.run(
        [os.environ["PROGRAM"], command, "old.h", other, "--policy", "abi.policy"],
        capture_output=True, text=True, timeout=120,
    )
    assert (run.returncode, run.stderr) == (code, ""), f"{name}: {run.returncode} {run.stderr}"
    print(f"{name}, {len(entries):,} lines of policy: {time.monotonic() - start:.2f} s")
    return run.stdout.splitlines()


def check_large_policy():
    """Names every function and record, and accepts breaks that differ and breaks that read the same."""
    source = "\n".join(
        records("struct hTHIS { int x; }; struct rTHIS { int x; }; void _pTHIS(struct hTHIS);")
        + [SYSTEM_HEADER]
        + records("void fTHIS(struct hTHIS *, struct rTHIS *, void (*)(int x));")
    )
    write_releases(source, source.replace("int x", "float x"))

    entries = records("public fTHIS") + records("opaque struct hTHIS")
    entries += [f"private _p*{n}" for n in range(100)]
    entries += run_with_policy("writing entries", "accept", entries, 0)
    report = run_with_policy("accepting them", "compare", entries, 0)
    assert report[0] == "No breaks.", report[0]
    assert f"Left out: {SIZE:,} private functions and {2 * SIZE:,} accepted breaks." in report
    report = run_with_policy("accepting all but one", "compare", entries[:-1], 1)
    assert "1 break from 1 root cause." in report


def check_many_redirects():
    """Redirects every function, to a copy whose one edit is at the end of a long chain of records."""
    source = "\n".join(
        ["struct r0 { int x; };"]
        + records("struct rTHIS { struct rLAST *p; }; typedef struct { int x; } *hTHIS;")
        + records(f"void fTHIS(hTHIS, struct r{SIZE} *); void gTHIS(int);")
    )
    kept = "\n".join(
        ["struct v0 { float x; };"]
        + records("struct vTHIS { struct vLAST *p; };")
        + [SYSTEM_HEADER]
        + records(f"void _fTHIS(hTHIS, struct v{SIZE} *);")
    )
    write_releases(source, source.replace("int x; } *", "long x; } *") + "\n" + kept)

    entries = records("opaque struct hTHIS") + records("redirect fTHIS to gTHIS")
    report = run_with_policy("redirecting to itself", "compare", entries, 0, other="old.h")
    assert report[0] == "No breaks.", report[0]

    entries += records("redirect fTHIS to _fTHIS")
    report = run_with_policy("redirecting", "compare", entries, 1)
    assert report[2].startswith("     via f1() > ") and report[2].count(" > ") == SIZE + 1
    assert report[3:6] == ["     type of field x: int -> float", "", "1 break from 1 root cause."]
    assert sum(line.startswith("Unused") for line in report) == SIZE


def check_many_uses():
    """Splits a handle, and makes an integer of an enum whose choices all move, at every function."""
    choices = " ".join(records("CTHIS,"))
    uses = "\n".join(records("void fTHIS(struct xdb *, int);")).replace("xdb", "cur", 1)
    write_releases(
        "\n".join([f"enum e {{ {choices} }};"] + records("void fTHIS(struct db *, enum e);")),
        f"enum e {{ X }}; enum other {{ {choices} }};\n{uses}",
    )

    report = run_with_policy("a split handle", "compare", [], 1)
    assert f"{SIZE:,} breaks from {SIZE:,} root causes." in report
    assert f"Compared {SIZE:,} functions, 0 records and 1 enum." in report


check_many_uses()
check_large_policy()
check_many_redirects()
