"""Times builds on a foundry's library of twenty fonts: python3 bench/load.py PROGRAM...

Each font is packed, unpacked whole, and asked for 100 letters, one to a run. The builds take turns,
and have to agree on every byte that they write.
"""
import os
import subprocess
import sys
import tempfile
import time
from collections import Counter
from pathlib import Path

generators = Path(__file__).resolve().parent.parent / "test"
seconds = {program: Counter() for program in sys.argv[1:]}


def run_all(folder, job, *arguments):
    written = set()
    for program in seconds:
        printed = folder / "printed"
        with open(printed, "xb") as output:
            actions = [(os.POSIX_SPAWN_DUP2, output.fileno(), 1)]
            start = time.perf_counter()
            child = os.posix_spawn(program, [program, *arguments], {}, file_actions=actions)
            _, status = os.waitpid(child, 0)
            seconds[program][job] += time.perf_counter() - start
        assert status == 0, (program, arguments)
        written.add((printed.read_bytes(), (folder / "font").read_bytes()))
        printed.unlink()
    assert len(written) == 1, f"the builds differ on {arguments}"


with tempfile.TemporaryDirectory() as name:
    folder = Path(name)
    for generator, count in ("script_font.py", 200), ("text_font.py", 6000):
        for seed in range(1, 11):
            command = [sys.executable, generators / generator, str(count), str(seed)]
            text = subprocess.check_output(command, text=True)
            (folder / "outlines").write_text(text)
            os.sync()  # Otherwise the first pack's sync would wait for the outlines too.
            names = [line[7:] for line in text.splitlines() if line.startswith("letter ")]
            run_all(folder, "pack", "pack", folder / "outlines", "-o", folder / "font")
            run_all(folder, "unpack", "unpack", folder / "font")
            for index in range(100):
                run_all(folder, "letters", "unpack", folder / "font", names[index * len(names) // 100])

for program, spent in seconds.items():
    parts = ", ".join(f"{job} {value:.3f}" for job, value in spent.items())
    print(f"{program}: {sum(spent.values()):.3f} s ({parts})")
