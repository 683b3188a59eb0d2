#!/usr/bin/env python3
"""Runs the built program, $PROGRAM, on real folders, and judges it by Python's Unicode data."""
import os
import random
import re
import resource
import subprocess
import time
import unicodedata

PROGRAM = os.environ["PROGRAM"]
RECORD = b".vnclash-undo"
WORDS = ["bán", "bàn", "bản", "ban", "Việt", "đường", "Chương", "ảnh", "người", "Müller", "con"]
UNFIT = re.compile(rb'[<>:"\\|?*\x01-\x1f]|[. ]$|^(con|prn|aux|nul|(com|lpt)\d) *(\.|$)', re.I)


def run(exit_code, *arguments, answer=b""):
    result = subprocess.run([PROGRAM, *arguments], input=answer, capture_output=True, timeout=120)
    assert result.returncode == exit_code, (arguments, result.stdout[-500:], result.stderr)
    return result.stdout.decode()


def nfd(text):
    return unicodedata.normalize("NFD", text)


def key(name):
    return nfd(nfd(name.decode()).casefold())


def snapshot(book):
    """Returns the folder's inode and the name for each inode in the book."""
    places = {}
    for _, folders, files, handle in os.fwalk(book.encode()):
        for name in folders + files:
            if name != RECORD:
                inode = os.stat(name, dir_fd=handle, follow_symlinks=False).st_ino
                places[inode] = (os.fstat(handle).st_ino, name)
    return places


def touch(path):
    open(path, "w").close()


def fill_at_random(folder, rng, depth):
    os.mkdir(folder)
    for _ in range(40):
        name = " ".join(rng.choices(WORDS, k=rng.choice([1, 1, 2, 6])))
        name = rng.choice([str.lower, str.upper, str.title])(name)
        name = "".join(rng.choice([letter, nfd(letter)]) for letter in name)
        path = f"{folder}/{name}{rng.choice(['', '.docx', '.DOCX'])}"
        if os.path.exists(path):
            continue
        if depth > 0 and rng.random() < 0.2:
            fill_at_random(path, rng, depth - 1)
        else:
            touch(path)


def fix_and_undo(book, limit):
    before = snapshot(book)
    run(1, "check", book, "--limit", str(limit))
    run(0, "fix", book, "--limit", str(limit), answer=b"y\n")
    after = snapshot(book)

    assert after.keys() == before.keys()
    assert all(len(name) <= limit for _, name in after.values())
    assert len({(folder, key(name)) for folder, name in after.values()}) == len(after)
    can_stay = {(folder, key(name)) for folder, name in before.values() if len(name) <= limit}
    assert sum(before[inode] == after[inode] for inode in before) == len(can_stay)

    run(0, "undo", book)
    assert snapshot(book) == before
    assert RECORD not in os.listdir(book.encode())


def long_paths(report):
    return [line for line in report.splitlines() if line.startswith("Path too long")]


def fix_for_windows_and_undo(book, limit, path_limit):
    options = ["--windows", "--limit", str(limit), "--path-limit", str(path_limit)]
    before = snapshot(book)
    planned = long_paths(run(1, "fix", book, "--yes", *options))
    after = snapshot(book)

    assert after.keys() == before.keys()
    assert all(len(name) <= limit and not UNFIT.search(name) for _, name in after.values())
    assert len({(folder, key(name)) for folder, name in after.values()}) == len(after)

    paths = [f"{top}/{name}" for top, folders, files, _ in os.fwalk(book) for name in folders + files]
    inside = sorted(path[len(book) + 1 :] for path in paths if not path.endswith(RECORD.decode()))
    sizes = {path: len(path.encode("utf-16-le")) // 2 for path in inside}
    assert planned == [
        f'Path too long: "{path}" ({size} characters)'
        for path, size in sizes.items()
        if size > path_limit
    ]

    report = run(1, "check", book, *options)
    assert long_paths(report) == planned and ": 0 renames proposed" in report
    run(0, "undo", book)
    assert snapshot(book) == before


def fix_keeping_and_undo(book, paths, exit_code, *options):
    """`paths` has the stored path for each one that's typed."""
    before = snapshot(book)
    inodes = {path: os.lstat(f"{book}/{path}").st_ino for path in paths.values()}
    report = run(exit_code, "fix", book, "--yes", *options, *(f"--keep={typed}" for typed in paths))
    assert snapshot(book) != before
    assert all(os.lstat(f"{book}/{path}").st_ino == inode for path, inode in inodes.items())
    run(0, "undo", book)
    assert snapshot(book) == before
    return report


def kept_paths():
    os.makedirs(nfd("kept/ảnh"))
    os.mkdir("kept/Ảnh")
    touch(nfd("kept/ảnh/Bìa.tif"))
    touch(nfd("kept/ảnh/bìa.tif"))
    os.symlink(nfd("ảnh"), "kept/link")
    fix_keeping_and_undo("kept", {"ảnh/bìa.tif": nfd("ảnh/bìa.tif"), "link/": "link"}, 0)
    for path in ["link/bìa.tif", "../kept/link", os.path.abspath("kept/link"), "ảnh/BÌA.tif", ""]:
        assert run(2, "fix", "kept", "--yes", "--keep", path) == ""


def unfit_names():
    rng = random.Random(0)
    pieces = [*'<>:"\\|?*\n\x01', ".", ". ", " ", "con", "LPT1", "bán", nfd("BÁN"), "📖", "12"]
    for _ in range(500):
        names = ["".join(rng.choices(pieces, k=rng.randint(1, most))) for most in [1, 2, 6]]
        if not {".", ".."} & set(names):
            os.makedirs("/".join(["unfit", *names]), exist_ok=True)
    fix_for_windows_and_undo("unfit", 16, 20)


def random_books():
    for limit in [16, 23, 255]:
        fill_at_random(f"random{limit}", random.Random(limit), 2)
        fix_and_undo(f"random{limit}", limit)


def longest_names_and_paths():
    """The deepest path here is longer than Linux takes in one call."""
    os.mkdir("deep")
    top = os.getcwd()
    os.chdir("deep")
    for _ in range(30):
        touch("Ệ" * 85)
        os.mkdir("ệ" * 85)
        os.chdir("ệ" * 85)
    os.chdir(top)
    fix_and_undo("deep", 255)
    fix_and_undo("deep", 200)
    fix_for_windows_and_undo("deep", 255, 200)


def odd_entries():
    os.mkdir("odd")
    os.symlink(".", "odd/loop")
    os.mkfifo("odd/LOOP")
    touch(b"odd/b\xe1n")
    touch("odd/a\n\U0010fee1")
    touch("odd/A\n\U0010fee1")
    before = snapshot("odd")
    report = run(1, "fix", "odd", "--yes")
    assert '''isn't UTF-8: "b\\xe1n"''' in report and "Renamed 2 of 2." in report, report
    assert os.path.islink("odd/loop_2") and os.path.exists("odd/a\n\U0010fee1_2")
    run(0, "undo", "odd")
    assert snapshot("odd") == before


def large_folder_and_a_kill():
    """Half of the names here keep a serial, and the others are all cut to the same stem."""
    os.mkdir("large")
    for number in range(30_000):
        touch(f"large/Ảnh minh họa cho chương {number:05}.jpg")
        touch(f"large/Ảnh minh họa cho chương {number:05} mới.jpg")
    fix_and_undo("large", 24)
    fix_for_windows_and_undo("large", 24, 10)
    linked = {nfd(name): name for name in sorted(os.listdir("large"))[::30]}
    report = fix_keeping_and_undo("large", linked, 1, "--limit", "24")
    assert report.count("\n  stuck ") == len(linked)

    before = snapshot("large")
    command = [PROGRAM, "fix", "large", "--limit", "24", "--yes"]
    with subprocess.Popen(command, stdout=subprocess.DEVNULL) as process:
        # The names are renamed from the last to the first.
        while process.poll() is None and os.path.exists("large/Ảnh minh họa cho chương 29000.jpg"):
            time.sleep(0.001)
        process.kill()
    assert snapshot("large") != before
    run(0, "undo", "large")
    assert snapshot("large") == before


def add_clashing_pairs(folder, count):
    os.makedirs(folder)
    for number in range(count):
        touch(f"{folder}/A{number}")
        touch(f"{folder}/a{number}")


def undo_as_told(folder):
    told = subprocess.run([PROGRAM, "undo", folder], capture_output=True, text=True, timeout=120)
    for inner in re.findall(r'^"(.*)" has its own undo record', told.stdout, re.M):
        undo_as_told(f"{folder}/{inner}")
    run(0, "undo", folder)


def overlap(outer, sign, inner):
    """Runs `inner` as soon as `outer` has made the file `sign`."""
    with subprocess.Popen([PROGRAM, *outer], stdout=subprocess.DEVNULL) as process:
        while process.poll() is None and not os.path.exists(sign):
            time.sleep(0.001)
        subprocess.run([PROGRAM, *inner], capture_output=True, timeout=120)


def overlapping_commands():
    """The pairs only keep the book's command busy."""
    add_clashing_pairs("both/z", 20_000)
    os.makedirs("both/s/illustrations")
    for name in ["AB", "ab", "ai?.tif"]:
        touch(f"both/s/illustrations/{name}")

    before = snapshot("both")
    fix = ["fix", "both", "--limit", "10", "--yes"]
    overlap(fix, "both/.vnclash-undo", ["fix", "both/s", "--yes"])
    undo_as_told("both")
    assert snapshot("both") == before

    os.rename("both/z", "both/a")
    before = snapshot("both")
    run(0, *fix)
    overlap(["undo", "both"], "both/a/a1", ["fix", "both/s", "--windows", "--yes"])
    undo_as_told("both")
    assert snapshot("both") == before


def more_folders_than_open_files():
    """This lowers the limit for good, so it comes last."""
    for number in range(5_000):
        add_clashing_pairs(f"many/{number}", 1)
    resource.setrlimit(resource.RLIMIT_NOFILE, (256, 256))
    fix_and_undo("many", 255)


random_books()
unfit_names()
kept_paths()
longest_names_and_paths()
odd_entries()
large_folder_and_a_kill()
overlapping_commands()
more_folders_than_open_files()
