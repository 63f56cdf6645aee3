#!/usr/bin/env python3
"""Generates declarations, and checks that `layout` prints the numbers that GCC compiles.

Where there's no GCC for x86-64 Linux, it compares with the digests of what GCC gave before. Pass a
number of seeds to try more of them, which needs GCC.
"""
import hashlib
import os
import platform
import random
import re
import shutil
import subprocess
import sys

INTEGERS = {
    "char": 8, "unsigned char": 8, "short": 16, "uint16_t": 16, "int": 32, "unsigned": 32,
    "long": 64, "unsigned long long": 64, "__int128": 128, "_Bool": 1,
}
OTHERS = ["float", "double", "long double", "void *", "size_t"]
LITERALS = ["0", "1", "7", "255", "1u", "3L", "0x7fffffff", "0x80000000", "0xffffffffffUL", "'a'"]
PACKED = "__attribute__((packed))"

# These are the digests of GCC 12's numbers, by seed. If the generator changes, a run with GCC prints
# the new ones.
RECORDED = [
    "2009e8a70b44dc08", "5c7916ad26c7ca10", "3678bf31089b2d1c", "64565a2452d90ec6",
    "8c0e03fa32d57f34", "e400e6fadb0a95f7", "6552c07675294741", "7cbfd57a4fca7fce",
]
HAS_GCC = shutil.which("gcc") and (platform.system(), platform.machine()) == ("Linux", "x86_64")


class Header:
    """Builds a header, and the C statements that print its layouts."""

    def __init__(self, seed):
        self.random = random.Random(seed)
        self.types = list(INTEGERS) + OTHERS
        self.aligned_aliases, self.choices = [], []
        self.declarations, self.record_probes, self.enum_probes = [], [], []
        self.count = 0

    def chance(self, probability):
        return self.random.random() < probability

    def name(self, prefix):
        self.count += 1
        return f"{prefix}{self.count}"

    def aligned(self):
        return f"__attribute__((aligned({1 << self.random.randrange(6)})))"

    def attributes(self, probability):
        return " ".join(a for a in (PACKED, self.aligned()) if self.chance(probability))

    def expression(self, depth):
        pick = self.random.choice
        if depth == 0:
            return pick(self.choices if self.choices and self.chance(0.3) else LITERALS)
        left, right = self.expression(depth - 1), self.expression(depth - 1)
        return pick([
            f"({left} {pick('+ - * & | ^ < >= == && ||'.split())} {right})",
            f"({left} {pick(['<<', '>>', '/', '%'])} {self.random.randrange(1, 32)})",
            f"({pick(['-', '~', '!', '(short)', '(unsigned)', '(long)'])}{left})",
            f"({left} ? {right} : -1)",
        ])

    def choice(self, name, earlier):
        if earlier and self.chance(0.2):
            return f"{name} = -{earlier[-1]} > 0"  # This shows whether the earlier one is signed.
        # The shift and the mask keep the enum valid C: all of its values fit in one type.
        return f"{name} = {self.expression(self.random.randrange(3))} >> 1 & ~3" if self.chance(0.6) else name

    def add_enum(self):
        title = self.name("enum e")
        names = [self.name("C") for _ in range(self.random.randint(1, 4))]
        body = ", ".join(self.choice(name, names[:at]) for at, name in enumerate(names))
        self.declarations.append(f"{title} {{ {body} }} {PACKED if self.chance(0.3) else ''};")
        self.enum_probes.append(f'printf("{title} %zu\\n", sizeof({title}));')
        self.enum_probes += [f"CHOICE({name});" for name in names]
        self.choices += names
        self.types.append(title)

    def add_alias(self):
        name = self.name("t")
        self.declarations.append(f"typedef {self.random.choice(self.types)} {name} {self.aligned()};")
        self.aligned_aliases.append(name)

    def member(self, title, depth):
        name = self.name("f")
        if self.chance(0.35):
            base, bits = self.random.choice(list(INTEGERS.items()))
            if self.chance(0.25):
                return f"{base} : {self.random.choice([0, self.random.randint(0, bits)])};"
            self.record_probes.append(f"BITS({title}, {name});")
            packed = PACKED if self.chance(0.1) else ""
            return f"{base} {name} : {self.random.randint(1, bits)} {packed};"
        if depth < 2 and self.chance(0.1):
            return f"{self.random.choice(['struct', 'union'])} {self.body(title, depth + 1)};"

        self.record_probes.append(f"FIELD({title}, {name});")
        if self.aligned_aliases and self.chance(0.1):
            return f"{self.random.choice(self.aligned_aliases)} {name} {self.attributes(0.1)};"
        if self.chance(0.03):
            return f"struct {{ int x; }} _Alignas(32) {name};"
        length = f"[{self.random.randrange(4)}]" if self.chance(0.2) else ""
        return f"{self.random.choice(self.types)} {name}{length} {self.attributes(0.1)};"

    def body(self, title, depth):
        members = [self.member(title, depth) for _ in range(self.random.randint(1, 6))]
        return f"{{ {' '.join(members)} }} {self.attributes(0.15)}"

    def add_record(self):
        title = self.name("union r" if self.chance(0.2) else "struct r")
        self.record_probes.append(f'printf("{title} %zu %zu\\n", sizeof({title}), _Alignof({title}));')
        self.record_probes.append(f"REGISTERS({title});")
        self.declarations.append(f"{title} {self.body(title, 0)};")
        if self.chance(0.15):
            self.types.append(title)


PROBE = r"""
#include <stddef.h>
#include <stdint.h>
#include <stdio.h>
#include <stdlib.h>
#include "types.h"
static void print_first_bit(const char *name, unsigned char *bytes) {
  size_t bit = 0;
  while (!(bytes[bit / 8] >> bit % 8 & 1)) bit++;
  printf("%s %zu\n", name, bit);
}
/* The two markers land in the first registers that the record before them leaves free. */
#define REGISTERS(T) { static T x; ((void (*)(T, long, double))spy)(x, 777, 777.0); }
static void print_used(long a, long b, long c, double x, double y, double z) {
  printf("registers %d %d\n", a == 777 ? 0 : b == 777 ? 1 : 2, x == 777 ? 0 : y == 777 ? 1 : 2);
}
static void *volatile spy = print_used;
#define FIELD(T, f) printf(#f " %zu\n", 8 * offsetof(T, f))
#define BITS(T, f) { static T x; x.f = -1; print_first_bit(#f, (void *)&x); }
#define CHOICE(c) c < 0 ? printf(#c " %ld\n", (long)c) : printf(#c " %lu\n", (unsigned long)c)
"""


def output_of(*command):
    return subprocess.run(command, check=True, stdout=subprocess.PIPE, text=True).stdout.splitlines()


def listed_numbers(path):
    """Rewrites the listing as the probe prints it. An unnamed record shows in the one around it."""
    lines, is_named = [], True
    for line in output_of(os.environ["PROGRAM"], "layout", path):
        if not line.startswith(" "):
            is_named = not line.startswith("unnamed")
            line = re.sub(r":| bytes?|, aligned to", "", line)
        elif line.startswith("  passed as"):
            line = f"registers {line.split().count('INTEGER')} {line.split().count('SSE')}"
        elif field := re.fullmatch(r"  (\w+): .*, at (\d+)(?: bit (\d))?", line):
            line = f"{field[1]} {8 * int(field[2]) + int(field[3] or 0)}"
        if is_named:
            lines.append(line.strip().replace(" = ", " "))
    return lines


def compiled_numbers(header):
    with open("probe.c", "w") as file:
        file.write(PROBE + "int main(void) {\n" + "\n".join(header.record_probes + header.enum_probes) + "}")
    subprocess.run(["gcc", "-w", "-Wno-psabi", "-Wno-packed-bitfield-compat", "probe.c", "-o", "probe"], check=True)
    return output_of("./probe")


def check(seed):
    """Returns the digest of the listing's numbers, which are GCC's if it's here."""
    header = Header(seed)
    for _ in range(600):
        header.random.choice([header.add_enum, header.add_alias] + [header.add_record] * 4)()
    with open("types.h", "w") as file:
        file.write("\n".join(header.declarations))

    listed = listed_numbers("types.h")
    if HAS_GCC:
        compiled = compiled_numbers(header)
        for expected, found in zip(compiled, listed):
            assert expected == found, f"seed {seed}: GCC has '{expected}', but the listing has '{found}'"
        assert len(compiled) == len(listed) > 1000
    return hashlib.sha256("\n".join(listed).encode()).hexdigest()[:16]


digests = [check(seed) for seed in range(8)]
assert digests == RECORDED, (
    f"GCC agrees with the listings, so set RECORDED to {digests}" if HAS_GCC
    else "the listings aren't what GCC gave before. Run this where there's GCC to see where"
)

if len(sys.argv) > 1:
    assert HAS_GCC, "more seeds need GCC on x86-64 Linux"
    for seed in range(len(RECORDED), int(sys.argv[1])):
        check(seed)
