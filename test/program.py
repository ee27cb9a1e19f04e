"""What the scripts in this folder share, to run the built program and read what it prints."""
import os
import re
import subprocess

PROGRAM = os.environ["PROGRAM"]
HERE = os.path.dirname(os.path.abspath(__file__))

# The start of a tree's line: its indent, its message and its byte.
PLACE = re.compile(r"^([│├└─ ]*)message (\d+), byte (\d+)", re.MULTILINE)


def run(*arguments, exit_code=0, timeout=None):
    """Returns what the program printed."""
    done = subprocess.run([PROGRAM, *arguments], stdout=subprocess.PIPE, timeout=timeout)
    assert done.returncode == exit_code, (arguments, done.returncode)
    return done.stdout
