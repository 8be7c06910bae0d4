#!/usr/bin/env python3
# Has a build write thousands of files whose names begin alike, beside the built program, $PROGRAM.
# Whatever they're called, the document's report has to come as soon as it does for dashed names.
import os, shutil, signal, subprocess, threading, time


def write(path, size):
    with open(path, "w") as file:
        file.write("x" * size)


def directly(name):
    write(name, 100)


def by_shared_temporary(name):
    write("work/build/chunk.tmp", 100)
    os.rename("work/build/chunk.tmp", name)


# The file was there from the start.
def by_removing(name):
    os.remove(name)


# Returns the seconds that the watcher spent, up to the report of a save that follows the build.
def cost(shape, make, count):
    shutil.rmtree("work", ignore_errors=True)
    os.makedirs("work/build")
    write("work/doc.txt", 4890)
    hashes = [f"{number * 2654435761 % 2**32:08x}" for number in range(count)]
    names = ["work/" + shape.format(hash=hash, number=at) for at, hash in enumerate(hashes)]
    if make is by_removing:
        for name in names:
            directly(name)

    options = ["--ignore", "build", "--ignore", "doc.*.*", "--quiet", "100ms", "--patience", "300ms"]
    command = [os.environ["PROGRAM"], "watch", "work", "--for", "100s", *options]
    watcher = subprocess.Popen(command, stdout=subprocess.PIPE, text=True)
    timer = threading.Timer(30, watcher.kill)
    try:
        assert watcher.stdout.readline().startswith("Watching")
        for number, name in enumerate(names):
            make(name)
            if number % 20 == 0:
                time.sleep(0.005)

        timer.start()
        write("work/doc.txt.tmp", 4893)
        time.sleep(0.05)
        os.rename("work/doc.txt.tmp", "work/doc.txt")
        assert any(line.startswith("Save 1: doc.txt") for line in watcher.stdout), f"{shape} stalls"
        watcher.send_signal(signal.SIGTERM)
        assert "1 save in all" in watcher.stdout.read(), f"{shape} stalls, or has other saves"
        usage = os.wait4(watcher.pid, 0)[2]
        return usage.ru_utime + usage.ru_stime
    finally:
        timer.cancel()
        watcher.kill()


def compare(make, count, shapes):
    dashed = cost("build/chunk-{hash}.js", make, count)
    for shape in shapes:
        spent = cost(shape, make, count)
        assert spent < 3 * dashed + 1, f"{shape} took {spent:.1f} s, and dashed names {dashed:.1f} s"


in_build = ["chunk.{hash}.js", "chunk.js.{hash}", "frame.{number:05}.png", "chunk.{number}"]
compare(directly, 3000, ["build/" + name for name in in_build])
compare(directly, 5000, ["doc.{hash}.txt", "doc.txt.{hash}", "doc.{hash}.tmp", "doc.txt.{hash}.bak"])
compare(by_shared_temporary, 3000, ["build/chunk.{hash}.js"])
compare(by_removing, 15000, ["build/chunk.{hash}.js", "build/chunk.{number}", "doc.txt.{hash}"])
