"""Times the program that's named on the command line, for the scripts beside this file."""
import resource
import subprocess
import sys
import tempfile


def cpu_seconds(lines):
    """Returns the processor time that the program takes, which other load hardly changes."""
    with tempfile.NamedTemporaryFile("w") as file:
        file.write("\n".join(lines))
        file.flush()
        before = resource.getrusage(resource.RUSAGE_CHILDREN)
        subprocess.run([sys.argv[1], file.name], stdout=subprocess.DEVNULL, check=True)
        after = resource.getrusage(resource.RUSAGE_CHILDREN)
    return after.ru_utime + after.ru_stime - before.ru_utime - before.ru_stime
