"""Starts the built program, for the scripts beside this one."""
import os
import pathlib
import subprocess


def example(name):
    return (pathlib.Path(__file__).parent.parent / "examples" / f"{name}.txt").read_text()


def run(job, *options, exit_codes=(0, 1)):
    """Gives it a job on standard input. By default, it has to choose a pole or say that none passes."""
    done = subprocess.run([os.environ["PROGRAM"], "-", *options], input=job, capture_output=True,
                          encoding="utf-8", timeout=50)
    assert done.returncode in exit_codes, (job[:2000], done.returncode, done.stderr)
    return done
