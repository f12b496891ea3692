#!/usr/bin/env python3
"""Surveys random trees on a real disk, removes the bundles, and asks the kernel what was freed."""
import os
import random
import re
import shutil
import sys

sys.dont_write_bytecode = True
from program import age, sent, survey, write_terms

FEE = 3000  # in cents

# A byte saves a cent, so the report's money says exactly how much it counts as freed.
write_terms(months=10, store_per_bundle=FEE // 100, recall_per_bundle=0)


def make_file(rng, path):
    """Returns whether it can be read."""
    kind = rng.choice(["plain"] * 24 + ["sparse"] * 3 + ["pipe", "symlink", "unreadable"])
    if kind == "pipe":
        os.mkfifo(path)
    elif kind == "symlink":
        os.symlink(os.path.abspath("."), path)
    else:
        with open(path, "wb") as file:
            file.write(rng.randbytes(rng.randrange(20000)))
            if kind == "sparse":
                file.truncate(1 << 30)
            file.flush()
            os.fsync(file.fileno())  # Until then, some disks don't count its blocks.
        if kind == "unreadable":
            os.chmod(path, 0)
    return kind != "unreadable"


def make_tree(rng, top):
    """Returns a handle on each file, the names that can't be sent, and the exit code to expect."""
    folders = [top]
    for number in range(rng.randrange(12)):
        folders.append(f"{rng.choice([top, rng.choice(folders)])}/{number}")
    for folder in folders + [f"{top}-outside"]:
        os.makedirs(folder)

    handles, held, exit_code = [], [], 0
    for number in range(rng.randrange(30)):
        names = [
            f"{rng.choice(folders)}/{rng.choice(['._', 'f', 'f'])}{number}.{copy}"
            for copy in range(rng.choice([1, 1, 1, 2, 4]))
        ]
        is_readable = make_file(rng, names[0])
        for name in names[1:] + [f"{top}-outside/{number}"] * (rng.random() < 0.15):
            os.link(names[0], name, follow_symlinks=False)

        days = rng.choice([1000] * 24 + [3] * 4 + [-2])
        age(names[0], days)
        handles.append(os.open(names[0], os.O_PATH | os.O_NOFOLLOW))
        held += [name for name in names
                 if not is_readable or days < 0 or (days < 365 and "/._" not in name)]
        if not is_readable:
            exit_code = 1
    return handles, held, exit_code


def check(seed):
    """Returns how many bundles there were."""
    top = f"lab{seed}"
    handles, held, exit_code = make_tree(random.Random(seed), top)
    blocks = [os.fstat(handle).st_blocks for handle in handles]
    report = survey(top, exit_code=exit_code).decode()
    bundles = [path.decode() for path in sent(top, exit_code=exit_code)]

    for bundle in bundles:
        assert not any(name.startswith(f"{bundle}/") for name in held), (seed, report)
        shutil.rmtree(bundle)  # This fails if two overlap.

    released = sum(512 * count for handle, count in zip(handles, blocks)
                   if os.fstat(handle).st_nlink == 0)
    promised = sum(int(whole + cents) for whole, cents in re.findall(r"saves? (\d+)\.(\d\d)", report))
    assert promised == released - FEE * len(bundles), (seed, released, report)

    for handle in handles:
        os.close(handle)
    return len(bundles)


counts = [check(seed) for seed in range(200)]

# Enough of them have several bundles for that to mean something.
assert sum(count > 1 for count in counts) > 30, counts
