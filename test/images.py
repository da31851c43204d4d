"""Writes, assembles and runs an image in the current folder, for the scripts here and in slow/."""
import os
import subprocess
import time

SECONDS = int(os.environ.get("SECONDS_EACH", 40))  # The machine may be slow or busy.


def write(path, lines):
    with open(path, "w") as file:
        file.write("\n".join(lines))


class Image:
    """Takes the lines of the source, of the map and of the priorities. Its files replace those of
    any other image with the same name."""

    def __init__(self, code, variables, priorities, name="firmware", program=None):
        self.program = program or os.environ["PROGRAM"]
        source, self.binary, self.map, self.priorities, self.labels = (
            f"{name}.{kind}" for kind in ("asm", "bin", "map", "priorities", "labels"))
        for path, lines in (source, code), (self.map, variables), (self.priorities, priorities):
            write(path, lines)
        for command, path in ("assemble", self.binary), ("labels", self.labels):
            with open(path, "wb") as file:
                subprocess.run([self.program, command, source, self.map], stdout=file, check=True)

    def run(self, exit_code, command, *options, cores=None, program=None, title=None):
        """Returns the finished process, which has to end in time and with this exit code. If
        there's a title, it prints how long that took."""
        inputs = [self.binary, self.map, self.priorities]
        env = {**os.environ, "STET_CORES": str(cores)} if cores else None
        start = time.monotonic()
        run = subprocess.run([program or self.program, command, *inputs, *options],
                             env=env, capture_output=True, text=True, timeout=SECONDS)
        if title:
            print(f"{title} took {time.monotonic() - start:.2f} s", flush=True)
        assert run.returncode == exit_code, (run.returncode, run.stderr, run.stdout[-400:])
        return run

    def run_labeled(self, exit_code, command, *options, **settings):
        return self.run(exit_code, command, "--labels", self.labels, *options, **settings)

    def expect_accepted(self, draft, report, **settings):
        """The draft has to give a clean run that accepts as many races as the report has."""
        write("accepted", [draft])
        run = self.run_labeled(0, "check", "--accept", "accepted", **settings)
        count = report.count("\n    protect ")
        assert run.stdout == f"No races.\nAccepted: {count}.\n", run.stdout[-200:]
