# Runs the built command, $PROGRAM, for the scripts here, and reads its reports.
import os
import re
import subprocess
from contextlib import contextmanager


def run(*arguments, timeout=60, cores=None, stdin=None, stdout=subprocess.PIPE):
    """Returns the exit code, the output and the messages. A minute is ample, unless something has
    become quadratic."""
    done = subprocess.run(
        [os.environ["PROGRAM"], *arguments],
        env=(os.environ | {"STET_CORES": str(cores)}) if cores else None,
        stdin=stdin,
        stdout=stdout,
        stderr=subprocess.PIPE,
        text=True,
        timeout=timeout,
    )
    return done.returncode, done.stdout, done.stderr


def output(*arguments, **settings):
    """Returns the output of a run that has to succeed."""
    code, text, messages = run(*arguments, **settings)
    assert (code, messages) == (0, ""), (arguments, code, messages)
    return text


@contextmanager
def piped(path):
    """Gives a named pipe, from which the file can be read once."""
    pipe = f"{path}.pipe"
    os.mkfifo(pipe)
    feed = ["timeout", "120", "sh", "-c", 'exec cat "$0" > "$1"', path, pipe]
    with subprocess.Popen(feed) as cat:
        try:
            yield pipe
        finally:
            cat.terminate()
            os.remove(pipe)


def report(path, *options):
    """Returns each listed holder as (object, retained bytes, chain), where a chain's steps are
    (index, object). A file goes the quick way and a pipe the plain way, and they have to agree."""
    text = output("report", path, *options)
    with piped(path) as pipe:
        assert output("report", pipe, *options) == text, path

    table, chains = text.split("\nShortest chains from a root\n")
    rows = re.findall(r"^ *\d+\. +([\d,]+) .*? Node #(\d+)", table, re.M)
    chains = [re.findall(r"\[(\d+)\] +-> Node #(\d+)", chain) for chain in chains.split("\n\n")]
    assert len(rows) == len(chains)
    return [
        (int(holder), int(retained.replace(",", "")), [(int(k), int(to)) for k, to in chain])
        for (retained, holder), chain in zip(rows, chains)
    ]
