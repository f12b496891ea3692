"""Runs the built program for the scripts in this folder."""
import ctypes
import fcntl
import json
import os
import signal
import subprocess
import time

CAPABILITY_VERSION = 0x20080522
CAP_DAC_OVERRIDE, CAP_DAC_READ_SEARCH = 1, 2
PR_SET_NO_NEW_PRIVS = 38

libc = ctypes.CDLL(None)


def obey_modes():
    """Gives up root's right to read anything. The process keeps its user, and gains nothing."""
    header = (ctypes.c_uint32 * 2)(CAPABILITY_VERSION, 0)
    sets = (ctypes.c_uint32 * 6)()  # effective, permitted and inheritable, low halves first
    assert libc.capget(header, sets) == 0
    for at in range(3):
        sets[at] &= ~(1 << CAP_DAC_OVERRIDE | 1 << CAP_DAC_READ_SEARCH)
    assert libc.capset(header, sets) == 0

    # Otherwise root would get them back on starting the program.
    assert libc.prctl(PR_SET_NO_NEW_PRIVS, *map(ctypes.c_ulong, [1, 0, 0, 0])) == 0


def write_terms(months, store_per_bundle, recall_per_bundle):
    """A kB saves 1.00 a month, and a branch is dormant after a year, with odds of 0.1."""
    with open("terms", "w") as terms:
        json.dump({
            "months": months, "hot_per_gb_month": 1000000, "cold_per_gb_month": 0,
            "store_per_bundle": store_per_bundle, "recall_per_bundle": recall_per_bundle, "recall_per_gb": 0,
            "recall_odds": [{"idle_days": 365, "odds": 0.1}],
        }, terms)


def age(path, days=1000):
    date = time.time() - days * 86400
    os.utime(path, (date, date), follow_symlinks=False)


def survey(folder, *options, exit_code=0):
    done = subprocess.run(
        [os.environ["PROGRAM"], "-t", "terms", folder, *options],
        capture_output=True, timeout=60, preexec_fn=obey_modes)
    assert done.returncode == exit_code, done
    return done.stdout


def survey_during(folder, path, change, *options):
    """Makes the change as the survey opens the file at `path`, where a lease keeps it waiting.

    The change is passed that file, as the lease's holder has it open.
    """
    signal.pthread_sigmask(signal.SIG_BLOCK, [signal.SIGIO])
    with open(path, "r+b") as leased:
        fcntl.fcntl(leased, fcntl.F_SETLEASE, fcntl.F_WRLCK)
        running = subprocess.Popen(
            [os.environ["PROGRAM"], "-t", "terms", folder, *options],
            stdout=subprocess.PIPE, stderr=subprocess.PIPE, preexec_fn=obey_modes)
        assert signal.sigtimedwait([signal.SIGIO], 60)
        change(leased)
        leased.flush()
        fcntl.fcntl(leased, fcntl.F_SETLEASE, fcntl.F_UNLCK)
    output, errors = running.communicate(timeout=60)
    return subprocess.CompletedProcess(running.args, running.returncode, output, errors)


def sent(folder, *options, **expected):
    return survey(folder, "--show", "paths0", *options, **expected).split(b"\0")[:-1]
