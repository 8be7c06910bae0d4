#!/usr/bin/env python3
# Asks the kernel whether the built program, $PROGRAM, opens, reads or changes any file that it
# watches. This goes by inotify, since some file systems never move an access time.
import ctypes, os, signal, struct, subprocess, time

ACCESS, OPEN, IS_FOLDER, EVERYTHING = 0x1, 0x20, 0x40000000, 0xFFF


def write(path, text):
    with open(path, "w") as file:
        file.write(text)


def spy_on(*folders):
    libc = ctypes.CDLL(None)
    spy = libc.inotify_init1(os.O_NONBLOCK)
    for folder in folders:
        assert libc.inotify_add_watch(spy, folder.encode(), EVERYTHING) > 0
    return spy


# Returns what has been done to files since the last call. Listing a folder doesn't count.
def news(spy):
    try:
        data = os.read(spy, 1 << 20)
    except BlockingIOError:
        return []
    events = []
    while data:
        _, mask, _, size = struct.unpack("iIII", data[:16])
        if not mask & IS_FOLDER:
            events.append((data[16 : 16 + size].rstrip(b"\0").decode(), mask))
        data = data[16 + size :]
    return events


# Saves in place with a lock and a backup, and then by a rename. Returns all that was done to files.
def save(spy, pause):
    steps = [
        lambda: write("work/doc.txt.lock", "1"),
        lambda: write("work/doc.txt~", "old"),
        lambda: write("work/doc.txt", "newer"),
        lambda: os.remove("work/doc.txt~"),
        lambda: os.remove("work/doc.txt.lock"),
        lambda: write("work/sub/inner.tmp", "newer"),
        lambda: os.rename("work/sub/inner.tmp", "work/sub/inner.txt"),
    ]
    for step in steps:
        step()
        time.sleep(pause)
    return news(spy)


os.makedirs("work/sub")
write("work/doc.txt", "old")
write("work/sub/inner.txt", "old")
spy = spy_on("work", "work/sub")
alone = save(spy, 0)

for options in [], ["--triggers"]:
    command = [os.environ["PROGRAM"], "watch", "work", "--for", "60s", *options]
    watcher = subprocess.Popen(command, stdout=subprocess.PIPE, text=True)
    try:
        assert watcher.stdout.readline().startswith("Watching")
        watched = save(spy, 0.1)
        watcher.send_signal(signal.SIGTERM)
        report = watcher.communicate()[0]
    finally:
        watcher.kill()

    watched += news(spy)
    assert "2 saves in all" in report, report
    assert report.count("Advice: ") == 2 * len(options), report
    assert watched == alone, f"the saver alone did {alone}, but with the watcher there was {watched}"

# A read would have been noticed.
with open("work/doc.txt") as file:
    file.read()
assert {("doc.txt", OPEN), ("doc.txt", ACCESS)} <= set(news(spy))
