#!/usr/bin/env python3
"""Runs the built program on a real disk, for what a simulated one can't show."""
import io
import itertools
import os
import shutil
import subprocess
import sys
import tarfile
import time

sys.dont_write_bytecode = True
from program import age, sent, survey, survey_during, write_terms

BLOCKS = 65536  # a whole number of blocks on any usual disk

# A kB saves 1.00, and a bundle costs 3.00.
write_terms(months=1, store_per_bundle=2, recall_per_bundle=10)


def make(path, days=1000, size=BLOCKS):
    os.makedirs(os.path.dirname(path), exist_ok=True)
    with open(path, "wb") as file:
        file.write(os.urandom(size))
        file.flush()
        os.fsync(file.fileno())
    age(path, days)


def test_litter_links_and_dates():
    make("lab/browsed/data")
    make("lab/browsed/.DS_Store", days=0)
    make("lab/future/data")
    make("lab/future/below/soon", days=-2)
    make("lab/linked/data")
    os.link("lab/linked/data", "outside")
    make("lab/spoiled/data")
    make("lab/spoiled/note", days=3)
    assert sent("lab") == [b"lab/browsed"]

    report = survey("lab").decode()
    assert "lab/spoiled/note" in report and "lab/future/below/soon" in report, report

    os.remove("outside")
    assert sent("lab") == [b"lab/browsed", b"lab/linked"]


def test_holes_save_nothing():
    make("holes/sparse", size=0)
    os.truncate("holes/sparse", 1 << 32)
    age("holes/sparse")
    assert sent("holes") == []


def test_pipes_and_symbolic_links_are_not_opened():
    make("special/data")
    make("active/new", days=0)
    os.mkfifo("special/pipe")
    age("special/pipe")
    for name, target in [("loop", "."), ("out", "../active"), ("dangling", "nowhere")]:
        os.symlink(target, f"special/{name}")
        age(f"special/{name}")
    assert sent("special") == [b"special"]

    os.symlink("special", "alias")
    assert sent("alias") == [os.path.realpath(b"special")]


def test_tar_gets_the_data_however_the_top_is_named():
    make("named/whole/one/data")
    make("named/divided/one/data")
    make("named/divided/new", days=0)
    for top in ["whole", "divided"]:
        os.symlink(top, f"named/{top}-link")
        os.symlink(os.path.abspath(f"named/{top}-link"), f"named/{top}-chain")
    os.symlink("named", "named-link")

    starts = ["named/", "./named//", "named-link/", "named/whole-link/../", os.path.abspath("named") + "/"]
    for start, top, via, end in itertools.product(
            starts, ["whole", "divided"], ["", "-link", "-chain"], ["", "/", "//", "/.", "/one", "/one/.."]):
        folder = start + top + via + end
        archive = subprocess.run(
            ["tar", "-cf", "-", "--null", "-T", "-"],
            input=survey(folder, "--show", "paths0"), capture_output=True, check=True).stdout
        members = tarfile.open(fileobj=io.BytesIO(archive)).getmembers()
        assert [member.size for member in members if not member.isdir()] == [BLOCKS], (folder, members)


def test_odd_names():
    make("odd/new", days=0)
    make(b"odd/a\nb\xff\x1b/data")
    assert sent("odd") == [b"odd/a\nb\xff\x1b"]
    assert rb"odd/a\x0ab\xff\x1b" in survey("odd")

    os.symlink(b"odd/a\nb\xff\x1b", "odd-link")
    assert sent("odd-link") == [os.path.realpath(b"odd-link")]


def test_names_of_a_lone_file_are_in_byte_order():
    make("order/data")
    make("order/a/n", days=0)
    for name in [b"\xff", b"\x80", "é".encode(), b"a.b", b"\n", b"B"]:
        os.link("order/a/n", b"order/" + name)
    lines = survey("order").decode().split("FILE\n")[1].splitlines()
    assert [line.split()[-1] for line in lines] == [
        f"order/{name}" for name in [r"\x0a", "B", "a.b", "a/n", r"\x80", "é", r"\xff"]], lines


def test_files_are_left_as_they_were():
    make("still/data")
    dates = lambda stat: (stat.st_atime_ns, stat.st_mtime_ns, stat.st_ctime_ns)
    before = dates(os.stat("still/data"))
    assert sent("still") == [b"still"]
    assert dates(os.stat("still/data")) == before and os.listdir("still") == ["data"]


def test_unreadable_parts():
    make("locked/a/data")
    make("locked/a/secret/data")
    make("locked/b/data")
    for path, mode, listed in [
        ("locked/a/secret", 0, "locked/a/secret"),
        ("locked/a/secret", 0o100, "locked/a/secret"),  # entered, but not listed
        ("locked/a/secret", 0o400, "locked/a/secret/data"),  # listed, but not entered
        ("locked/a/secret/data", 0o200, "locked/a/secret/data"),
    ]:
        assert sent("locked") == [b"locked"]
        os.chmod(path, mode)
        try:
            assert sent("locked", exit_code=1) == [b"locked/b"]
            report = survey("locked", exit_code=1).decode()
            assert report.endswith(f"PATH\nunreadable: access is denied  {listed}\n"), report
        finally:
            os.chmod(path, 0o700)


def test_unreadable_top():
    make("shut/data")
    for mode in [0, 0o100]:
        os.chmod("shut", mode)
        try:
            assert survey("shut", exit_code=2) == b""
        finally:
            os.chmod("shut", 0o700)


def test_changes_during_the_survey():
    # At this depth, the walk has had to close the folders near the top.
    for top, below in [("busy", ""), ("busy-and-deep", "/d" * 200)]:
        make(f"{top}/a/data")
        make(f"{top}/b/data")
        make(f"{top}/c/slow{below}/data")
        make(f"{top}/c/work/new", days=0)
        report = survey_during(
            top, f"{top}/c/slow{below}/data", lambda _: os.rename(f"{top}/c/work", f"{top}/a/work")).stdout
        bundles, held = report.decode().split("No branch that holds")
        assert f"  {top}/b\n" in bundles and f"changed during the survey  {top}/a\n" in held, report
        assert not any(f"  {top}{path}\n" in bundles for path in ["", "/a"]), report


def test_work_that_is_saved_as_a_lease_is_broken():
    def save_by_renaming(leased):
        make(f"{leased.name}.new", days=0)
        os.rename(f"{leased.name}.new", leased.name)

    def grow_and_keep_the_date(leased):
        leased.write(os.urandom(3 * BLOCKS))
        leased.flush()
        os.fsync(leased.fileno())
        age(leased.name)

    for top, save, is_sent in [
        ("saved", lambda leased: leased.write(b"new work"), False),
        ("saved-by-renaming", save_by_renaming, False),
        ("grown", grow_and_keep_the_date, True),
        ("unsaved", lambda _: None, True),
    ]:
        make(f"{top}/p/data")
        make(f"{top}/new1", days=0)
        make(f"{top}/new2", days=0)
        done = survey_during(top, f"{top}/p/data", save)
        assert done.returncode == 0 and (b"Send 1 bundle" in done.stdout) == is_sent, done

        # A rename changes the folder too, which gives it a row that a later survey doesn't have.
        if save is not save_by_renaming:
            assert done.stdout == survey(top), done


def test_a_large_folder_that_moves_or_goes_has_one_row():
    for top, change, rows in [
        ("renamed", lambda a: os.rename(a, f"{a}2"), ["", "/a"]),
        ("removed", shutil.rmtree, ["", "/a"]),
        ("replaced", lambda a: (os.rename(a, f"{a}2"), os.mkdir(a)), ["", "/a"]),
        # This often reuses the inode. The top still holds the same names, so it has no row.
        ("remade", lambda a: (shutil.rmtree(a), os.mkdir(a)), ["/a"]),
    ]:
        for number in range(2000):
            os.makedirs(f"{top}/a/{number}")
        make(f"{top}/a/7/data")
        make(f"{top}/z/data")
        report = survey_during(top, f"{top}/z/data", lambda _: change(f"{top}/a")).stdout.decode()
        bundles, held = report.split("PATH\n")
        assert "Send 1 bundle" in bundles and f"  {top}/z\n" in bundles, bundles
        assert held.splitlines() == [f"changed during the survey  {top}{path}" for path in rows], held[:500]


def write_answers(lines):
    with open("answers", "wb") as answers:
        answers.write(b"".join(line + b"\n" for line in lines))


def test_a_keep_can_name_any_path_that_a_table_shows():
    top = b"own \xff\\"
    names = [b"plain", b" a\nb\xff\x1b", b"back\\x20", b"#end ", "da\u200bta".encode()]
    for name in names:
        make(top + b"/" + name + b"/data")
    make(top + b"/new", days=0)
    os.symlink(top, "own-link")
    for folder in [top, top + b"/", b"./" + top + b"//", b"own-link"]:
        bundles = sent(folder)
        rows = survey(folder, "--show", "decisions").splitlines()[2:]
        assert len(bundles) == len(rows) == len(names), rows
        for bundle, row in zip(bundles, rows):
            write_answers([b"keep always " + row.split(None, 4)[4]])
            assert sent(folder, "--answers", "answers") == [other for other in bundles if other != bundle]


def test_a_kept_folder_that_moves_or_goes_is_refused():
    move = lambda kept: os.rename(kept, f"{os.path.dirname(kept)}/shared/hg38")
    for (top, change), show in itertools.product([
        ("kept-moved", move),
        ("kept-removed", shutil.rmtree),
        ("kept-copied", lambda kept: (move(kept), shutil.copytree(f"{kept[:-4]}shared/hg38", kept))),
        ("kept-remade", lambda kept: (shutil.rmtree(kept), os.mkdir(kept))),  # This often reuses the inode.
    ], ["summary", "decisions", "paths0"]):
        top = f"{top}-{show}"
        for name in ["hg38/ref", "m/slow", "shared/old"]:
            make(f"{top}/{name}")
        write_answers([b"# the reference", f"keep always {top}/hg38".encode()])
        done = survey_during(
            top, f"{top}/m/slow", lambda _: change(f"{top}/hg38"), "--answers", "answers", "--show", show)
        assert (done.returncode, done.stdout, done.stderr.decode()) == (2, b"", (
            f"coldsurvey: line 2 of the answers: the folder to keep at {top}/hg38 "
            "moved or went during the survey\n")), done


def test_five_thousand_answers():
    make("asked/new", days=0)
    for project in range(5000):
        for run in range(10):
            os.makedirs(f"asked/{project}/{run}")
        with open(f"asked/{project}/0/data", "wb") as file:
            file.write(b"x" * 4096)
    today = time.strftime("%Y-%m-%d", time.gmtime()).encode()
    write_answers([b"finished %s asked" % today] + [b"keep always asked/%d/1" % n for n in range(5000)])

    # Processor time, unlike the clock's, doesn't depend on what else the machine is doing.
    def timed(*options):
        start = os.times().children_user
        return survey("asked", *options), os.times().children_user - start

    (_, plain), (report, answered) = timed(), timed("--answers", "answers")
    assert b"Send 5000 bundles" in report.replace(b",", b"") and report.count(b" in force ") == 5001
    assert answered < 2 * plain + 1, (plain, answered)


def test_a_later_day_in_any_time_zone():
    make("ahead/new/data", days=0)
    make("ahead/future/data")
    make("ahead/future/soon", days=-2)
    changed = os.stat("ahead/new/data").st_mtime
    day = lambda days: time.strftime("%Y-%m-%d", time.gmtime(changed + days * 86400))
    for zone in ["EAST-14", "WEST+12", "UTC"]:
        os.environ["TZ"] = zone
        assert sent("ahead", "--on", day(364)) == []
        assert sent("ahead", "--on", day(365)) == sent("ahead", "--on", "9999-12-31") == [b"ahead/new"]
        assert survey("ahead", "--on", day(-1), exit_code=2) == b""


def test_lost_output():
    make("lost/data")
    with open("/dev/full", "wb") as full:
        done = subprocess.run(
            [os.environ["PROGRAM"], "-t", "terms", "lost"], stdout=full, stderr=subprocess.PIPE, timeout=60)
    assert done.returncode == 3 and b"the output is incomplete" in done.stderr, done


def test_deeper_than_a_path_can_be():
    make("deep/data")
    start = os.open(".", os.O_RDONLY)
    os.chdir("deep")
    for _ in range(20000):
        os.mkdir("dd")
        os.chdir("dd")
    make("./new", days=0)
    os.fchdir(start)
    try:
        assert sent("deep") == []
        assert b"deep" + b"/dd" * 20000 + b"/new\n" in survey("deep")
    finally:
        subprocess.run(["rm", "-rf", "deep"], check=True)


def test_one_long_path_among_many_lone_files():
    for project in range(3000):
        os.makedirs(f"wide/{project}")
        with open(f"wide/{project}/data", "wb") as file:
            file.write(b"x" * 4096)
        age(f"wide/{project}/data")
        open(f"wide/{project}/new", "w").close()
    plain = survey("wide").splitlines()

    start = os.open(".", os.O_RDONLY)
    os.chdir("wide")
    for _ in range(400):
        open("new", "w").close()  # So only the deepest folder has a lone file.
        os.mkdir("d" * 255)
        os.chdir("d" * 255)
    make("./data", size=4096)
    make("./new", days=0, size=0)
    os.fchdir(start)
    try:
        lines = survey("wide").splitlines()
        branch = b"wide" + (b"/" + b"d" * 255) * 400
        assert lines[-1].endswith(b"   %s  %s/new" % (branch, branch))
        assert len(plain) > 3000 and lines[1:-1] == plain[1:]
    finally:
        subprocess.run(["rm", "-rf", "wide"], check=True)


def test_many_files():
    make("many/new", days=0)
    for project in range(200):
        make(f"many/{project}/data")
        for run in range(10):
            folder = f"many/{project}/{run}"
            os.mkdir(folder)
            for copy in range(25):
                os.link(f"many/{project}/data", f"{folder}/{copy}")
    assert sorted(sent("many")) == sorted(b"many/%d" % project for project in range(200))


for name, test in list(globals().items()):
    if name.startswith("test_"):
        test()
