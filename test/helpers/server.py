"""Runs the built server, with its data and its log in the current folder."""
import os
import subprocess
import tarfile
from pathlib import Path


class Server:
    """Runs for the length of a `with` block. Its settings are environment variables."""

    def __init__(self, **settings):
        self._start(settings)

    def __enter__(self):
        return self

    def __exit__(self, failure, *_):
        if failure:
            exit_code = self.process.poll()
            print("The server", "is running." if exit_code is None else f"ended with {exit_code}.")
            print(*Path("server.log").read_text().splitlines()[-10:], sep="\n")
        self._kill()

    def restart(self, **settings):
        """Kills it, and starts it again with just these settings."""
        self._kill()
        self._start(settings)

    def stop(self):
        """Asks it to stop, and returns its exit code."""
        self.process.terminate()
        return self.process.wait(30)

    def _start(self, settings):
        program, env = os.environ["PROGRAM"], os.environ | settings
        with open("server.log", "a") as log:
            self.process = subprocess.Popen([program], env=env, stdout=subprocess.PIPE, stderr=log)
        assert self.process.stdout.readline(), "the server didn't start"

    def _kill(self):
        self.process.kill()
        self.process.wait()


def unpack_data(archive_name):
    """Gives the next server the data in one of test/'s archives."""
    Path("data").mkdir(mode=0o700)
    with tarfile.open(Path(__file__).parents[1] / archive_name) as archive:
        archive.extractall()


def megabytes_on_disk():
    return sum(file.stat().st_size for file in Path("data").iterdir()) / 1e6
