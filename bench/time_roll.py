"""Times a build on a roll that make_roll.py drew: time_roll.py HERALD FOLDER [GROUP...]

Each picture is compressed, repainted and proclaimed, in a run each. The digest covers all that was
written, so two builds that give the same answers print the same digests.
"""
import collections
import hashlib
import os
import sys
import tempfile
import time

herald, folder, *wanted = sys.argv[1:]
seconds = collections.defaultdict(collections.Counter)
digests = collections.defaultdict(hashlib.sha256)


def run(group, output, *arguments):
    printing = [(os.POSIX_SPAWN_OPEN, 1, output, os.O_WRONLY | os.O_CREAT | os.O_TRUNC, 0o644)]
    start = time.perf_counter()
    child = os.posix_spawn(
        herald, [herald, *arguments], {}, file_actions=[] if "-o" in arguments else printing
    )
    _, status = os.waitpid(child, 0)
    seconds[group][arguments[0]] += time.perf_counter() - start
    assert status == 0, arguments
    with open(output, "rb") as file:
        written = file.read()
    digests[group].update(written)
    return written


with tempfile.TemporaryDirectory() as scratch:
    for name in sorted(os.listdir(folder)):
        group, picture = name.split("-")[0], os.path.join(folder, name)
        if wanted and group not in wanted:
            continue
        stack, again, speech = (os.path.join(scratch, name + end) for end in (".coa", name[-4:], "!"))
        run(group, stack, "compress", picture, "-o", stack)
        with open(picture, "rb") as file:
            assert run(group, again, "paint", stack, "-o", again) == file.read(), name
        run(group, speech, "proclaim", stack)
    if not wanted or "tourney" in wanted:
        run("tourney", os.path.join(scratch, "report"), "tourney", "4000")

for group, commands in seconds.items():
    times = "  ".join(f"{command} {total:7.3f} s" for command, total in commands.items())
    print(f"{group:12} {digests[group].hexdigest()[:8]}  {times}")
print(f"in all {sum(sum(commands.values()) for commands in seconds.values()):.2f} s")
