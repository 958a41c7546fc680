"""What the scripts share: starting the built program, $PROGRAM, and writing its own format.

A tree is a list of nodes. Each is ("leaf", SCORE) or ("split", FEATURE, THRESHOLD, LEFT, RIGHT,
DEFAULT), as in README.md.
"""
import collections
import os
import subprocess
import tempfile
import threading

# `lines` is the standard output, and `usage` has the processor time and the memory of this one run.
Run = collections.namedtuple("Run", "lines stderr usage")


def run(*arguments, timeout=300):
    """The program has to exit with 0 within `timeout` seconds."""
    with tempfile.TemporaryFile("w+") as out, tempfile.TemporaryFile("w+") as err:
        child = subprocess.Popen([os.environ["PROGRAM"], *arguments], stdout=out, stderr=err)

        # Only wait4 gives one child's usage, and it has no time limit of its own.
        timer = threading.Timer(timeout, child.kill)
        timer.start()
        try:
            _, status, usage = os.wait4(child.pid, 0)
        finally:
            timer.cancel()

        child.returncode = os.waitstatus_to_exitcode(status)
        out.seek(0)
        err.seek(0)
        done = Run(out.read().splitlines(), err.read(), usage)

    assert child.returncode == 0, (arguments, child.returncode, done.stderr)
    return done


def write_model(path, feature_count, ensembles):
    """`ensembles` maps each one's name to its trees."""
    with open(path, "w") as out:
        print("features", feature_count, file=out)
        for name, trees in ensembles.items():
            print("ensemble", name, file=out)
            for nodes in trees:
                print("tree", file=out)
                for index, node in enumerate(nodes):
                    print(index, *node, file=out)
