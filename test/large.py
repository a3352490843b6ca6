#!/usr/bin/env python3
"""Runs the built program on five kinds of large input. Each trial has an empty folder to itself."""
import itertools
import os
import subprocess

PUMP_RULES = """census "Large"
    question id "Farm" text farm id
    question acres "Irrigated acres" number
    question pump "Pump" text only if acres > 0"""

CROP_RULES = """census "Large"
    question id "Farm" text farm id
    question acres "Acres" number
    question crops "Crops" any of sunflowers, maize"""


def form(pairs):
    part = '--b\r\nContent-Disposition: form-data; name="{}"\r\n\r\n{}\r\n'
    return "".join(part.format(*pair) for pair in pairs) + "--b--\r\n"


def form_of_size(size):
    pairs = [("id", "big")] + [("pump", "x" * 99_000)] * 10
    return form(pairs + [("pump", "y" * (size - len(form(pairs + [("pump", "")]))))])


def save(name, text):
    with open(name, "w", newline="") as file:
        file.write(text)


def check(rules, log=None):
    """Runs the program on what has been saved in forms/."""
    save("rules", rules)
    command = [os.environ["PROGRAM"], "rules", "forms"]
    if log is not None:
        save("calls.csv", log)
        command += ["--calls", "calls.csv"]
    return subprocess.run(command, capture_output=True, text=True)


def save_many_farms():
    """Saves 10,000 farms, of which every fourth is dry, and a form at and just over each cap."""
    for farm in range(10_000):
        save(f"forms/{farm}", form([("id", f"F{farm}"), ("acres", farm % 4), ("pump", "diesel")]))
    for name, extra in [("at", 0), ("over", 1)]:
        save(f"forms/{name}-size", form_of_size(1_000_000 + extra))
        save(f"forms/{name}-parts", form(("acres", n) for n in range(1000 + extra)))
        save(f"forms/{name}-part", form([("acres", "9" * (100_000 + extra))]))


def many_farms():
    """Thousands of forms, and forms at and just over the default caps."""
    save_many_farms()
    run = check(PUMP_RULES)
    assert run.returncode == 1, run.stderr
    assert run.stdout.splitlines()[1:8] == [
        "10,006 files: 10,003 checked, 3 set aside.",
        "10,003 farms: 2,503 to call.",
        "",
        "SET ASIDE, AND NOT CHECKED",
        "  over-part: oversized: a part has more than 100,000 bytes",
        "  over-parts: oversized: it has more than 1,000 parts",
        "  over-size: oversized: it has more than 1,000,000 bytes",
    ], run.stdout[:1000]


def long_log():
    """A log with rows for every form, and a long one for each of the largest."""
    save_many_farms()
    rows = [f"{farm},accept,Q3,Idle" for farm in range(0, 10_000, 4)]
    rows += [f"{farm},change,Q3,pump {n}" for n in range(10) for farm in range(10_000) if farm % 4]
    rows += [f"absent-{n},change,Q2,5" for n in range(10_000)]
    rows += ["1,change,Q2,a few", "1,accept,Q2,Won't say"] * 10_000
    for name in ["at-size", "at-parts", "at-part"]:
        rows += [f"{name},change,Q1,", f"{name},accept,Q1,Lost"] * 100
        rows += [f"{name},accept,Q2,Won't say"] * 1000
    run = check(PUMP_RULES, "\r\n".join(rows))
    assert run.stderr == "census-check: 3 files set aside, and not checked; 10,000 calls not used\n"
    assert run.stdout.splitlines()[2] == "10,003 farms: 0 to call.", run.stdout[:1000]
    assert run.stdout.count("\n[x] ") == 2500 + 1 + 3 * 2
    assert run.stdout.count('Now: "pump 9"') == 7500


def padded_forms():
    """Forms of about the largest size, that are nearly all spaces, empty lines or one folded header."""
    dry = form([("id", "F"), ("acres", 0)])
    save("forms/empty-lines", "\ufeff" + "\n" * (1_000_000 - 3 - len(dry)) + dry)
    save("forms/folded", "Content-Type: multipart/form-data;" + "\n " * 499_000 + "boundary=b\n\n" + dry)
    save("forms/invisible", form([("id", "F"), ("acres", 0)] + [("pump", "\u200b " * 24_900)] * 10))
    run = check(PUMP_RULES)
    assert run.returncode == 0, run.stdout[:1000]
    assert run.stdout.splitlines()[1:3] == ["3 files: 3 checked, 0 set aside.", "1 farm: 0 to call."]


def one_farm():
    """One farm with thousands of forms.

    The first ticks one option in nearly as many spellings as a form has parts, and only the last two
    disagree with it, one of them by ten of the largest parts.
    """
    spellings = ["".join(letters) for letters in itertools.product(*zip("sunflowers", "SUNFLOWERS"))]
    save("forms/!", form([("id", "F"), ("acres", 5)] + [("crops", s) for s in spellings[:998]]))
    for n in range(10_000):
        save(f"forms/{n}", form([("id", "F"), ("acres", "5.0"), ("crops", "sunflowers")]))
    save("forms/y", form([("id", "F"), ("acres", 5), ("crops", "maize")]))
    save("forms/z", form([("id", "F"), ("crops", "sunflowers")] + [("acres", "6".zfill(99_900))] * 10))
    run = check(CROP_RULES)
    assert run.returncode == 0, run.stdout[:1000]
    assert run.stdout.splitlines()[5] == "Farm F: 2 points to settle", run.stdout[:1000]
    assert run.stdout.count(': "') == 2 * 10_003


def spaced_names():
    """Thousands of files whose names only differ in their spaces, and many rows that could mean any."""
    for n in range(10_000):
        save(f"forms/{' ' * (n // 100)}a{' ' * (n % 100)}", form([("id", n), ("acres", 5)]))
    save("forms/ b ", form([("id", "B"), ("acres", 5)]))
    run = check(CROP_RULES, "a,change,Q3,maize\n" * 100_000 + "b,change,Q3,maize\n")
    assert run.stderr == "census-check: 100,000 calls not used\n", run.stderr
    assert run.stdout.count(": a could mean more than one file\n") == 100_000
    assert run.stdout.count("Changed by phone") == 1 and "Farm B: no call needed" in run.stdout


for trial in [many_farms, long_log, padded_forms, one_farm, spaced_names]:
    os.makedirs(f"{trial.__name__}/forms")
    os.chdir(trial.__name__)
    trial()
    os.chdir("..")
