#!/usr/bin/env python3
"""Has gcc confirm the layouts that the program lists for random types, on i386 and on x86-64."""
import os
import random
import re
import shutil
import subprocess

SCALARS = {
    "i8": "signed char", "u8": "unsigned char", "i16": "short", "u16": "unsigned short",
    "i32": "int", "u32": "unsigned", "f32": "float", "i64": "long long",
    "u64": "unsigned long long", "f64": "double", "long": "long", "ulong": "unsigned long",
    "ref": "void *",
}


def compile_c(bits, source):
    command = ["gcc", f"-m{bits}", "-fsyntax-only", "-x", "c", "-"]
    return subprocess.run(command, input=source, text=True).returncode == 0


def random_types(rng):
    """Returns the same types as a schema and as C: 500 structs, and 200 records with counted arrays."""
    schema = "layout 32 { align i64 4 align u64 4 align f64 4 align records 1 }\n"
    schema += "layout 64 { align records 1 }\n"
    source = ""
    for number in range(700):
        is_packed = rng.random() < 0.25
        is_record = number >= 500
        title = f"record S{number} = {number}" if is_record else f"struct S{number}"
        schema += f"{'packed ' * is_packed}{title} {{ {'n: u8' * is_record}\n"
        source += f"struct {'__attribute__((packed)) ' * is_packed}S{number} {{\n"
        source += "unsigned tag; unsigned char n;\n" * is_record
        fields = rng.randint(1, 6)
        for field in range(fields):
            name = rng.choice(list(SCALARS))
            if number > 0 and rng.random() < 0.15:
                name = f"S{rng.randrange(min(number, 500))}"
            length = rng.choice(["", "", "", "[1]", "[3]"])
            is_counted = is_record and field == fields - 1
            schema += f"f{field}: {name}{'[n + 1]' if is_counted else length}"
            source += f"{SCALARS.get(name, f'struct {name}')} f{field}{'[]' if is_counted else length}"
            if rng.random() < 0.1:
                alignment = rng.choice([1, 2, 4, 8, 16, 64])
                schema += f" @align {alignment}"
                source += f" __attribute__((aligned({alignment})))"
            schema += "\n"
            source += ";\n"
        schema += "}\n"
        source += "};\n"
    return schema, source


def assertions(listing, column):
    """Turns one column of the listing into C's static assertions."""
    for line in listing.splitlines():
        if title := re.match(r"\w+ (\w+)(?: = \d+)? +size (\d+)\+? +size (\d+)", line):
            struct = f"struct {title[1]}"
            yield f'_Static_assert(sizeof({struct}) == {title[2 + column]}, "");\n'
        elif field := re.match(r"  (\w+): .+? +(\d+)\.\.(?: by )?\d+ +(\d+)\.\.", line):
            yield f'_Static_assert(__builtin_offsetof({struct}, {field[1]}) == {field[2 + column]}, "");\n'


def main():
    if not shutil.which("gcc") or not compile_c(32, "#ifndef __i386__\n#error\n#endif\n"):
        with open(os.environ["SKIP_FILE"], "w") as reason:
            reason.write("it needs gcc for x86")
        return

    schema, source = random_types(random.Random(1))
    with open("schema", "w") as file:
        file.write(schema)
    listing = subprocess.check_output([os.environ["PROGRAM"], "layout", "schema"], text=True)
    for column, bits in enumerate([32, 64]):
        checks = list(assertions(listing, column))
        assert len(checks) == source.count(";"), "each struct and each field is listed"
        assert compile_c(bits, source + "".join(checks))


main()
