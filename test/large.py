#!/usr/bin/env python3
"""Runs the built program on thousands of forms, and on forms at and just over the default caps."""
import itertools
import os
import subprocess


def form(pairs):
    part = '--b\r\nContent-Disposition: form-data; name="{}"\r\n\r\n{}\r\n'
    return "".join(part.format(*pair) for pair in pairs) + "--b--\r\n"


def form_of_size(size):
    pairs = [("id", "big")] + [("pump", "x" * 99_000)] * 10
    return form(pairs + [("pump", "y" * (size - len(form(pairs + [("pump", "")]))))])


def save(name, text):
    with open(name, "w", newline="") as file:
        file.write(text)


save("rules", """census "Large"
    question id "Farm" text farm id
    question acres "Irrigated acres" number
    question pump "Pump" text only if acres > 0""")
os.mkdir("forms")
for farm in range(10_000):
    save(f"forms/{farm}", form([("id", f"F{farm}"), ("acres", farm % 4), ("pump", "diesel")]))
for name, extra in [("at", 0), ("over", 1)]:
    save(f"forms/{name}-size", form_of_size(1_000_000 + extra))
    save(f"forms/{name}-parts", form(("acres", n) for n in range(1000 + extra)))
    save(f"forms/{name}-part", form([("acres", "9" * (100_000 + extra))]))

run = subprocess.run([os.environ["PROGRAM"], "rules", "forms"], capture_output=True, text=True)
assert run.returncode == 1, run.stderr
assert run.stdout.splitlines()[1:8] == [
    "10,006 files: 10,003 checked, 3 set aside.",
    "10,003 farms: 2,503 to call.",
    "",
    "SET ASIDE, AND NOT CHECKED",
    "  over-part: oversized: a part has more than 100,000 bytes",
    "  over-parts: oversized: it has more than 1,000 parts",
    "  over-size: oversized: it has more than 1,000,000 bytes",
], run.stdout[:1000]

# A log with rows for every form, and a long one for each of the largest.
rows = [f"{farm},accept,Q3,Idle" for farm in range(0, 10_000, 4)]
rows += [f"{farm},change,Q3,pump {n}" for n in range(10) for farm in range(10_000) if farm % 4]
rows += [f"absent-{n},change,Q2,5" for n in range(10_000)]
rows += ["1,change,Q2,a few", "1,accept,Q2,Won't say"] * 10_000
for name in ["at-size", "at-parts", "at-part"]:
    rows += [f"{name},change,Q1,", f"{name},accept,Q1,Lost"] * 100
    rows += [f"{name},accept,Q2,Won't say"] * 1000
save("calls.csv", "\r\n".join(rows))
command = [os.environ["PROGRAM"], "rules", "forms", "--calls", "calls.csv"]
run = subprocess.run(command, capture_output=True, text=True)
assert run.stderr == "census-check: 3 files set aside, and not checked; 10,000 calls not used\n"
assert run.stdout.splitlines()[2] == "10,003 farms: 0 to call.", run.stdout[:1000]
assert run.stdout.count("\n[x] ") == 2500 + 1 + 3 * 2
assert run.stdout.count('Now: "pump 9"') == 7500

# Forms of about the largest size, that are nearly all spaces, empty lines or one folded header.
os.mkdir("padded")
dry = form([("id", "F"), ("acres", 0)])
save("padded/empty-lines", "\ufeff" + "\n" * (1_000_000 - 3 - len(dry)) + dry)
save("padded/folded", "Content-Type: multipart/form-data;" + "\n " * 499_000 + "boundary=b\n\n" + dry)
save("padded/invisible", form([("id", "F"), ("acres", 0)] + [("pump", "\u200b " * 24_900)] * 10))
run = subprocess.run([os.environ["PROGRAM"], "rules", "padded"], capture_output=True, text=True)
assert run.returncode == 0, run.stdout[:1000]
assert run.stdout.splitlines()[1:3] == ["3 files: 3 checked, 0 set aside.", "1 farm: 0 to call."]

# One farm with thousands of forms. The first ticks one option in nearly as many spellings as a form
# has parts, and only the last two disagree with it, one of them by ten of the largest parts.
save("rules", """census "Large"
    question id "Farm" text farm id
    question acres "Acres" number
    question crops "Crops" any of sunflowers, maize""")
os.mkdir("one-farm")
spellings = ["".join(letters) for letters in itertools.product(*zip("sunflowers", "SUNFLOWERS"))]
save("one-farm/!", form([("id", "F"), ("acres", 5)] + [("crops", s) for s in spellings[:998]]))
for n in range(10_000):
    save(f"one-farm/{n}", form([("id", "F"), ("acres", "5.0"), ("crops", "sunflowers")]))
save("one-farm/y", form([("id", "F"), ("acres", 5), ("crops", "maize")]))
save("one-farm/z", form([("id", "F"), ("crops", "sunflowers")] + [("acres", "6".zfill(99_900))] * 10))
run = subprocess.run([os.environ["PROGRAM"], "rules", "one-farm"], capture_output=True, text=True)
assert run.returncode == 0, run.stdout[:1000]
assert run.stdout.splitlines()[5] == "Farm F: 2 points to settle", run.stdout[:1000]
assert run.stdout.count(': "') == 2 * 10_003

# Thousands of files whose names only differ in their spaces, and many rows that could mean any.
os.mkdir("spaced")
for n in range(10_000):
    save(f"spaced/{' ' * (n // 100)}a{' ' * (n % 100)}", form([("id", n), ("acres", 5)]))
save("spaced/ b ", form([("id", "B"), ("acres", 5)]))
save("calls.csv", "a,change,Q3,maize\n" * 100_000 + "b,change,Q3,maize\n")
command = [os.environ["PROGRAM"], "rules", "spaced", "--calls", "calls.csv"]
run = subprocess.run(command, capture_output=True, text=True)
assert run.stderr == "census-check: 100,000 calls not used\n", run.stderr
assert run.stdout.count(": a could mean more than one file\n") == 100_000
assert run.stdout.count("Changed by phone") == 1 and "Farm B: no call needed" in run.stdout
