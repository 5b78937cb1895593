"""Runs the built referee, whose path is in PROGRAM, for the scripts in this folder."""
import os
import subprocess


def run(*args, piped=None, cores=None, timeout=60):
    """Returns its exit code, which has to be 0 or 1, and what it printed."""
    env = dict(os.environ, STET_CORES=cores) if cores else None
    command = [os.environ["PROGRAM"], *args]
    stdin = None if piped is None else piped.encode()
    done = subprocess.run(command, input=stdin, capture_output=True, env=env, timeout=timeout)
    assert done.returncode in (0, 1), done.stderr
    return done.returncode, done.stdout.decode()
