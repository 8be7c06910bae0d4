#!/usr/bin/env python3
# However the watched folder goes, whatever it was called and whoever is still using it, the built
# program, $PROGRAM, has to say so within 2 s, and keep the save from before.
import itertools, os, shutil, signal, subprocess, time
from concurrent.futures import ThreadPoolExecutor


def write(path, text):
    with open(path, "w") as file:
        file.write(text)


def removed(home):
    shutil.rmtree(f"{home}/project/docs")


def moved(home):
    os.rename(f"{home}/project/docs", f"{home}/project/old")


def renamed_over(home):
    os.remove(f"{home}/project/docs/doc.txt")
    os.mkdir(f"{home}/project/new")
    os.rename(f"{home}/project/new", f"{home}/project/docs")


def carried_off(home):
    os.rename(f"{home}/project", f"{home}/old")


def pointed_elsewhere(home):
    os.mkdir(f"{home}/other")
    os.symlink("other", f"{home}/next")
    os.rename(f"{home}/next", f"{home}/current")


# The kernel's own word of the removal is lost with the rest.
def overflow(docs):
    with open("/proc/sys/fs/inotify/max_queued_events") as limit:
        count = int(limit.read())
    with open(f"{docs}/1.lock", "w") as one, open(f"{docs}/2.lock", "w") as other:
        for _ in range(count):
            os.utime(one.fileno())
            os.utime(other.fileno())
    os.remove(f"{docs}/1.lock")
    os.remove(f"{docs}/2.lock")


def check(number, go, path, is_held, is_remade, is_flooded):
    home = os.path.abspath(str(number))
    docs = f"{home}/project/docs"
    os.makedirs(docs)
    write(f"{docs}/doc.txt", "old")
    os.symlink("project/docs", f"{home}/current")
    holder = os.open(docs if is_held else ".", os.O_RDONLY)
    watcher = subprocess.Popen(
        [os.environ["PROGRAM"], "watch", "--for", "10s", path],
        cwd=docs if path == "." else home,
        stdout=subprocess.PIPE,
        stderr=subprocess.PIPE,
        text=True,
    )
    try:
        assert watcher.stdout.readline().startswith("Watching")
        write(f"{docs}/doc.txt.tmp", "newer")
        os.rename(f"{docs}/doc.txt.tmp", f"{docs}/doc.txt")
        time.sleep(0.3)
        if is_flooded:
            watcher.send_signal(signal.SIGSTOP)
            overflow(docs)
        go(home)
        if is_remade:
            os.makedirs(docs, exist_ok=True)
        watcher.send_signal(signal.SIGCONT)
        began = time.monotonic()
        report, errors = watcher.communicate()
        took = time.monotonic() - began
    finally:
        watcher.kill()
        os.close(holder)

    scene = f"{go.__name__}, as {path}, {is_held=}, {is_remade=}, {is_flooded=}"
    if watcher.returncode != 1 or f"{path} was removed or moved" not in errors or took > 2:
        return f"{scene}: exit code {watcher.returncode} after {took:.1f} s, and {errors!r}"

    expected = ["Save 1: doc.txt", "1 save in all"]
    if go is removed and not is_flooded:
        expected.append("doc.txt was removed, and nothing took its place")
    if go is pointed_elsewhere:
        expected.append("1          0          0  doc.txt   write a temporary file, and rename")
    if not all(words in report for words in expected):
        return f"{scene}: {report}"


# Whoever watches . still has the folder when one above it is renamed. Nor can that name show a move.
both = False, True
scenes = [
    (go, path, is_held, is_remade, is_flooded)
    for go, path, is_held, is_remade, is_flooded in itertools.product(
        (removed, moved, renamed_over, carried_off), (".", "project/docs"), both, both, both
    )
    if not (path == "." and (go is carried_off or (go is moved and is_flooded)))
]
scenes.append((pointed_elsewhere, "current", False, False, False))
with ThreadPoolExecutor(4) as pool:
    faults = [fault for fault in pool.map(lambda it: check(it[0], *it[1]), enumerate(scenes)) if fault]
assert not faults, f"{len(faults)} of {len(scenes)} went wrong:\n" + "\n".join(faults)
