#!/usr/bin/env python3
"""Tries every short chain of typedefs with qualifiers, arrays and alignments. Each has to be laid out
as GCC does, or else refused, and only one with both a qualifier and an alignment may be refused.

Where there's no GCC for x86-64 Linux, it compares with a digest of what GCC agreed with before.
"""
import hashlib
import itertools
import os
import platform
import re
import shutil
import subprocess

RECORDED = "c345b9562ed5c4f9"
HAS_GCC = shutil.which("gcc") and (platform.system(), platform.machine()) == ("Linux", "x86_64")

ALIGNED = " __attribute__((aligned(2)))"
DECLARATIONS = ["BASE NAME", "const BASE NAME", "volatile BASE NAME", "BASE NAME[2]", "const BASE NAME[2]",
                "const BASE *NAME", "BASE *const NAME", "BASE *const NAME[2]"]
TYPEDEFS = [f"typedef {declaration}{attribute};" for declaration in DECLARATIONS for attribute in ("", ALIGNED)]


def write(template, base, name):
    return template.replace("BASE", base).replace("NAME", name)


def alignment(source):
    """Returns that of the struct in the source, or None if it's refused."""
    with open("case.h", "w") as file:
        file.write(source)
    run = subprocess.run([os.environ["PROGRAM"], "layout", "case.h"], capture_output=True, text=True)
    if run.returncode == 2 and ALIGNED in source and re.search("const|volatile", source):
        return None
    assert run.returncode == 0, f"{source}: {run.stderr}"
    return re.search(r"aligned to (\d+)", run.stdout)[1]


checks = []
for n, (inner, outer, field) in enumerate(itertools.product(TYPEDEFS, TYPEDEFS, DECLARATIONS)):
    typedefs = f"{write(inner, 'long', f'a{n}')} {write(outer, f'a{n}', f'b{n}')}"
    source = f"{typedefs} struct s{n} {{ {write(field, f'b{n}', 'x')}; }};"
    if listed := alignment(source):
        checks.append(f'{source} _Static_assert(_Alignof(struct s{n}) == {listed}, "{source}");\n')

if HAS_GCC:
    command = ["gcc", "-w", "-fsyntax-only", "-fno-diagnostics-show-caret", "-xc", "-"]
    errors = subprocess.run(command, input="".join(checks), capture_output=True, text=True).stderr.splitlines()
    assert not errors, f"GCC disagrees on {len(errors)} of {len(checks)}, as in {errors[0]}"

digest = hashlib.sha256("".join(checks).encode()).hexdigest()[:16]
assert digest == RECORDED, (
    f"GCC agrees with the {len(checks)} that are accepted, so set RECORDED to {digest}" if HAS_GCC
    else "the alignments aren't those that GCC agreed with before. Run this where there's GCC to see which"
)
