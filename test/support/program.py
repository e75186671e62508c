"""Runs the built program, which `stet test --scripts` names in $PROGRAM."""
import collections
import os
import subprocess

Run = collections.namedtuple("Run", "returncode stdout stderr")


def run_on(text, *options, timeout=None, cores=None):
    """Gives it `text` as its standard input. It may only use `cores`, if those are given."""
    done = subprocess.run(
        [os.environ["PROGRAM"], *options],
        input=text.encode(),
        capture_output=True,
        timeout=timeout,
        preexec_fn=(lambda: os.sched_setaffinity(0, cores)) if cores else None,
    )
    return Run(done.returncode, done.stdout.decode(), done.stderr.decode())


def report_on(text, *options, **limits):
    """Returns the report of a run that has to find a recipe."""
    run = run_on(text, *options, **limits)
    assert run.returncode == 0, run
    return run.stdout


def hex_lines(messages):
    return "\n".join(message.hex() for message in messages)
