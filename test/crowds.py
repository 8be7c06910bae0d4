#!/usr/bin/env python3
# Has a build write thousands of files whose names begin alike, beside the built program, $PROGRAM.
# Whatever they're called, the document's report has to come as soon as it does for dashed names.
import os, shutil, signal, subprocess, threading, time

COUNT = 3000


def write(path, size):
    with open(path, "w") as file:
        file.write("x" * size)


def directly(name):
    write(name, 100)


def by_shared_draft(name):
    write("work/build/chunk.tmp", 100)
    os.rename("work/build/chunk.tmp", name)


# Returns the seconds that the watcher spent, up to the report of a save that follows the build.
def cost(shape, make, limit):
    shutil.rmtree("work", ignore_errors=True)
    os.makedirs("work/build")
    write("work/doc.txt", 4890)
    options = ["--ignore", "build", "--ignore", "doc.*.*", "--quiet", "100ms", "--patience", "300ms"]
    command = [os.environ["PROGRAM"], "watch", "work", "--for", "100s", *options]
    watcher = subprocess.Popen(command, stdout=subprocess.PIPE, text=True)
    timer = threading.Timer(limit, watcher.kill)
    try:
        assert watcher.stdout.readline().startswith("Watching")
        for number in range(COUNT):
            make("work/" + shape.format(hash=f"{number * 2654435761 % 2**32:08x}", number=number))
            if number % 20 == 0:
                time.sleep(0.005)

        timer.start()
        write("work/doc.txt.tmp", 4893)
        time.sleep(0.2)
        os.rename("work/doc.txt.tmp", "work/doc.txt")
        assert any(line.startswith("Save 1: doc.txt") for line in watcher.stdout), f"{shape} stalls"
        watcher.send_signal(signal.SIGTERM)
        assert "1 save in all" in watcher.stdout.read(), f"{shape} stalls, or has other saves"
        usage = os.wait4(watcher.pid, 0)[2]
        return usage.ru_utime + usage.ru_stime
    finally:
        timer.cancel()
        watcher.kill()


dashed = cost("build/chunk-{hash}.js", directly, 30)
for shape, make in [
    ("build/chunk.{hash}.js", directly),
    ("build/chunk.{hash}.js", by_shared_draft),
    ("build/chunk.js.{hash}", directly),
    ("build/frame.{number:05}.png", directly),
    ("build/chunk.{number}", directly),
    ("doc.{hash}.txt", directly),
    ("doc.txt.{hash}", directly),
]:
    spent = cost(shape, make, 30)
    assert spent < 3 * dashed + 1, f"{shape} took {spent:.1f} s, and dashed names {dashed:.1f} s"
