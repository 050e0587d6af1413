"""Runs the built program, $PROGRAM, on a pseudo-terminal, for the scripts in this folder."""
import errno
import os
import pty
import select
import subprocess
import termios


class Program:
    """Use this in a `with`, so that the program is stopped if a check fails."""

    def __init__(self, jury, ranking, rows=24, columns=80, timeout=20, **popen_options):
        """`timeout` is how many seconds the program may stay silent, or None for no limit."""
        self.timeout = timeout
        self.keyboard, terminal = pty.openpty()
        termios.tcsetwinsize(terminal, (rows, columns))
        command = [os.environ["PROGRAM"], jury, ranking]
        self.process = subprocess.Popen(command, stdin=terminal, stdout=terminal, **popen_options)
        os.close(terminal)

    def __enter__(self):
        return self

    def __exit__(self, *_):
        self.process.kill()
        os.close(self.keyboard)

    def wait_for(self, text):
        drawn = b""
        while text not in drawn:
            output = self._read()
            assert output, f"it didn't show {text}, but {drawn}"
            drawn += output

    def type_and_wait_for(self, keys, text):
        os.write(self.keyboard, keys)
        self.wait_for(text)

    def quit(self, keys=b"q"):
        """Checks that the terminal is put back after these keys, and returns the exit code."""
        self.type_and_wait_for(keys, b"\x1b[?1049l")
        while self._read():
            pass  # It can't end while the terminal's buffer is full.
        return self.process.wait(timeout=self.timeout)

    def _read(self):
        """Returns no bytes if the time runs out, or the program has closed the terminal."""
        if not select.select([self.keyboard], [], [], self.timeout)[0]:
            return b""
        try:
            return os.read(self.keyboard, 1 << 16)
        except OSError as error:
            if error.errno != errno.EIO:  # On Linux, this is how a read says that it's closed.
                raise
            return b""
