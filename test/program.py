"""Runs the built program, $PROGRAM, for the scripts in test/."""
import os
import subprocess
import time


def rotate(*arguments, folder="."):
    command = [os.environ["PROGRAM"], *arguments]
    return subprocess.run(command, cwd=folder, capture_output=True, text=True, timeout=300)


class BackgroundRun:
    """A run that's killed when its `with` block ends. Pass subprocess.PIPE to read its output."""

    def __init__(self, output=subprocess.DEVNULL):
        command = [os.environ["PROGRAM"], "run", "--deadline", "5m", "--poll", "1s"]
        self.process = subprocess.Popen(command, stdout=output, stderr=output, text=True)

    def __enter__(self):
        return self

    def __exit__(self, *_):
        self.process.kill()
        self.process.wait()

    def assert_running(self):
        assert self.process.poll() is None, "the run ended too soon"

    def wait_until(self, is_done):
        while not is_done():
            self.assert_running()
            time.sleep(0.02)
