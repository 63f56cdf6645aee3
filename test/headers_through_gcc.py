#!/usr/bin/env python3
"""Runs random trees of headers through `gcc -E`. Their functions are written out, or come from the
macros of each kind of header. Just those that stand in the library's own headers have to be public.
"""
import itertools
import os
import random
import re
import shutil
import subprocess
import sys
from pathlib import Path

if not shutil.which("gcc"):
    Path(os.environ["SKIP_FILE"]).write_text("there's no GCC")
    sys.exit()

PRAGMA = "#pragma GCC system_header\n"
MACROS = """
#define KIND_DECLARE(name) int name(void);
#define KIND_RESULT int
#define KIND_REST (void);
"""
FORMS = ["int NAME(void);", "KIND_DECLARE(NAME)", "KIND_RESULT NAME(void);", "int NAME KIND_REST"]
GAPS = [" ", "\n", "\n\n  ", "\n" * 12, " /*\n*/ ", " /*" + "\n" * 12 + "*/ "]
numbers = itertools.count()


def draw_header(rng, is_system, depth, public):
    """Returns a header's text, writes those that it includes, and adds to the public functions."""
    text = ""
    for _ in range(rng.randrange(8)):
        step = rng.randrange(10)
        if step < 2 and depth < 3:
            folder, name = rng.choice(["own", "system"]), f"h{next(numbers)}.h"
            Path(folder, name).write_text(draw_header(rng, is_system or folder == "system", depth + 1, public))
            text += f"\n#include <{name}>\n"
        elif step == 2 and depth > 0:
            text += "\n" + PRAGMA
            is_system = True
        else:
            name, kind = f"f{next(numbers)}", rng.choice(["OWN", "SYSTEM", "MARKED"])
            text += rng.choice(FORMS).replace("KIND", kind).replace("NAME", name) + rng.choice(GAPS)
            if not is_system:
                public.append(name)
    return text


os.mkdir("own")
os.mkdir("system")
Path("own/own.h").write_text(MACROS.replace("KIND", "OWN"))
Path("own/marked.h").write_text(PRAGMA + MACROS.replace("KIND", "MARKED"))
Path("system/system.h").write_text(MACROS.replace("KIND", "SYSTEM"))
Path("new.h").write_text("")

for seed in range(400):
    public = ["first"]
    start = "#include <own.h>\n#include <marked.h>\n#include <system.h>\nint first(void);\n"
    Path("lib.h").write_text(start + draw_header(random.Random(seed), False, 0, public))
    subprocess.run(["gcc", "-E", "-Iown", "-isystem", "system", "lib.h", "-o", "old.h"], check=True)
    run = subprocess.run([os.environ["PROGRAM"], "compare", "old.h", "new.h"], capture_output=True, text=True)
    removed = re.findall(r"function (\w+) was removed", run.stdout)
    assert removed == public, f"{Path('old.h').read_text()}{run.stderr}seed {seed}: got {removed}, not {public}"
