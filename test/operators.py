#!/usr/bin/env python3
"""Draws the things that an operator might do with `pass`, and checks the files that are left.

Each case has its own folder and a fixed seed. To try another build of `pass`, give its path.
"""

import contextlib
import fcntl
import itertools
import os
import random
import re
import subprocess
import sys
import tempfile
import termios
import time
from pathlib import Path

PAYLOAD = 1154
PATIENCE = 30  # Seconds, for a command that takes milliseconds.
serial = itertools.count(1)


def run(*args, stdout=subprocess.PIPE, **options):
    command = [PROGRAM, *map(str, args)]
    return subprocess.run(
        command, stdout=stdout, stderr=subprocess.PIPE, timeout=PATIENCE, **options
    )


def packets_in(link):
    packets = []
    while link:
        size = 2 + int.from_bytes(link[:2], "big")
        packets.append(link[:size])
        link = link[size:]
    return packets


def make_list(length, ranges):
    """Returns a list that has this length, and wants these (offset, size) ranges."""
    numbers = [length, *itertools.chain(*ranges)]
    return subprocess.check_output([MAKE_LIST, *map(str, numbers)], timeout=PATIENCE)


def read_list(path):
    """Returns a list's length and its (start, end) ranges, with None for what isn't known."""
    shown = run("show", input=path.read_bytes())
    assert shown.returncode == 0, shown
    length = re.search(rb"length: (\d+)", shown.stdout)
    sized = re.findall(rb"(\d+) bytes at (\d+)", shown.stdout)
    ranges = [(int(at), int(at) + int(size)) for size, at in sized]
    ranges += [(int(at), None) for at in re.findall(rb"from byte (\d+) on", shown.stdout)]
    return length and int(length[1]), ranges


def draw_name(path):
    """Returns a name that leads to a path through up to three symbolic links, in any folders."""
    for _ in range(random.randrange(4)):
        folder = Path(random.choice([".", f"folder {next(serial)}"]))
        folder.mkdir(exist_ok=True)
        link = folder / f"link {next(serial)}"
        target = random.choice([Path.cwd(), Path(os.path.relpath(".", folder))]) / path
        if random.random() < 0.7:
            link.symlink_to(target)
            path = link
        else:
            link.symlink_to(target.parent)
            path = link / target.name
    return random.choice([path, path.absolute()])


def draw_alias(path):
    """Like `draw_name`, but it may lead to another hard link of the file."""
    if path.exists() and random.random() < 0.3:
        other = Path(f"hard link {next(serial)}")
        other.hardlink_to(path)
        path = other
    return draw_name(path)


def entries():
    return [Path(top, name) for top, folders, files in os.walk(".") for name in folders + files]


def links():
    return {path: path.readlink() for path in entries() if path.is_symlink()}


def snapshot():
    files = [path for path in entries() if path.is_file()]
    return links(), {path: (path.stat().st_ino, path.read_bytes()) for path in files}


def expect_refusal(why, link, *args, **options):
    """The command exits with 2, says why, reads none of the link, and changes no file."""
    before = snapshot()
    with tempfile.TemporaryFile(buffering=0) as unread:
        os.pwrite(unread.fileno(), link, 0)
        result = run(*args, stdin=unread, **options)
        assert result.returncode == 2, f"{args[0]} exited with {result.returncode}, and not 2"
        assert why in result.stderr.decode(), result.stderr
        assert unread.tell() == 0, "it read the link"
    assert snapshot() == before, "a refusal changed a file"


class Listener(subprocess.Popen):
    """A `receive` or a `fill` whose link stays open."""

    def __init__(self, *args, stdout):
        command, pipe = [PROGRAM, *map(str, args)], subprocess.PIPE
        super().__init__(command, bufsize=0, stdin=pipe, stdout=stdout, stderr=pipe)

    def hears(self, link):
        """Waits until it has dealt with these packets, or returns False if it has exited."""
        deadline = time.monotonic() + PATIENCE
        # It only reads the empty packet once it's done with the others.
        for part in link, bytes(2):
            try:
                self.stdin.write(part)
            except BrokenPipeError:
                return False
            while self.poll() is None and any(fcntl.ioctl(self.stdin, termios.FIONREAD, bytes(4))):
                assert time.monotonic() < deadline, "it neither listened nor exited"
                time.sleep(0.001)
        return self.poll() is None

    def finish(self):
        self.communicate(timeout=PATIENCE)
        return self.returncode


class Recording:
    def __init__(self):
        # It has no zeros, so a gap in the copy can't pass for its bytes.
        self.data = random.randbytes(random.randint(1, 30 * PAYLOAD)).replace(b"\0", b"\1")
        self.list, self.copy = Path(f"list {next(serial)}"), Path(f"copy {next(serial)}")

    def draw_link(self, stream, is_clean=False):
        """Returns what gets through of a pass."""
        packets = packets_in(run("send", stream, 0, input=self.data).stdout)
        return b"".join(packet for packet in packets if is_clean or random.random() < 0.6)

    def receive(self, link):
        with self.copy.open("wb") as copy:
            return run("receive", 1, draw_name(self.list), input=link, stdout=copy).returncode

    def fill(self, link):
        return run("fill", 2, draw_name(self.list), draw_name(self.copy), input=link).returncode

    def check(self, status):
        """The list wants every byte that the copy lacks, and 0 means that the copy is whole."""
        copy = self.copy.read_bytes()
        assert self.list.exists(), "no list was saved"
        _, ranges = read_list(self.list)
        mended = bytearray(copy.ljust(len(self.data), b"\0"))
        for start, end in ranges:
            mended[start:end] = self.data[start:end]
        assert mended == self.data, "the list doesn't want a byte that the copy lacks"
        assert status == (1 if ranges else 0), f"it exited with {status}, and wants {ranges}"
        assert status != 0 or copy == self.data
        assert not any(path.suffix for path in entries()), "a draft of the list was left behind"

    def complete(self):
        assert self.fill(self.draw_link(2, is_clean=True)) == 0
        self.check(0)


def any_name_leads_to_the_same_files():
    recording = Recording()
    if random.random() < 0.5:
        earlier = Recording()
        earlier.list = recording.list
        earlier.check(earlier.receive(earlier.draw_link(1, is_clean=True)))
    recording.check(recording.receive(recording.draw_link(1)))
    for _ in range(random.randrange(3)):
        recording.check(recording.fill(recording.draw_link(2)))
    recording.complete()

    assert set(links()) == {path for path in entries() if path.name.startswith("link")}


def one_file_is_never_both_list_and_copy():
    recording = Recording()
    recording.check(recording.receive(random.choice([b"", recording.draw_link(1)])))
    for file in recording.copy, recording.list:
        as_list, as_copy = draw_alias(file), draw_alias(file)
        link = recording.draw_link(2)
        with as_copy.open(random.choice(["ab", "r+b"])) as output:
            expect_refusal("same file", link, "receive", 2, as_list, stdout=output)
        expect_refusal("same file", link, "fill", 2, as_list, as_copy)
    recording.complete()


def a_run_has_its_files_to_itself():
    first, second = Recording(), Recording()
    second.check(second.receive(b""))
    command = random.choice(["receive", "receive without a list", "fill"])
    if command == "fill" or random.random() < 0.5:
        first.check(first.receive(first.draw_link(1)))
    files = [first.copy] if command == "receive without a list" else [first.list, first.copy]
    busy = [draw_alias(file) for file in files if file.exists()]
    names = [draw_name(file) for file in files]
    args = ["fill", 2, *names] if command == "fill" else ["receive", 2, *names[:-1]]

    # The output stays open here after the run is over, as it might in a shell.
    with first.copy.open("ab" if command == "fill" else "wb") as output:
        with Listener(*args, stdout=output) as listener, second.copy.open("ab") as elsewhere:
            assert listener.hears(random.choice([b"", first.draw_link(2)]))
            link = second.draw_link(2)
            for name in busy + [draw_alias(file) for file in files]:
                expect_refusal("using the list", link, "receive", 2, name, stdout=elsewhere)
                expect_refusal("using the list", link, "fill", 2, name, second.copy)
                expect_refusal("using the copy", link, "fill", 2, second.list, name)
                its_list = random.choice([[], [second.list], ["new list"]])
                with name.open("ab") as reopened:
                    stdout = random.choice([reopened, output])
                    expect_refusal("using the copy", link, "receive", 2, *its_list, stdout=stdout)
            second.complete()

            is_killed = random.random() < 0.5
            if is_killed:
                listener.kill()
            status = listener.finish()

        if first.list not in files:
            first.check(first.receive(b""))
        elif not is_killed:
            first.check(status)
        first.complete()


def just_one_wins_if_runs_start_together():
    recording = Recording()
    if random.random() < 0.5:
        recording.check(recording.receive(b""))
    commands = ["receive", "fill"] if recording.list.exists() else ["receive"]
    # Each has a copy of its own, so only the list is contested.
    runs = {}
    for copy in [Recording().copy for _ in range(5)]:
        copy.touch()
        command = random.choice(commands)
        runs[copy] = [command, 2, draw_name(recording.list)] + ([copy] if command == "fill" else [])

    with contextlib.ExitStack() as stack:
        listeners = {}
        for copy, args in runs.items():
            with copy.open("ab") as output:
                listeners[copy] = stack.enter_context(Listener(*args, stdout=output))
        link = recording.draw_link(2)
        winners = [copy for copy, listener in listeners.items() if listener.hears(link)]
        assert len(winners) == 1, f"{len(winners)} runs are listening"
        recording.copy = winners[0]
        recording.check(listeners.pop(recording.copy).finish())
        for copy, loser in listeners.items():
            assert loser.finish() == 2 and copy.read_bytes() == b""


def only_a_file_whose_size_fits_changes_the_list():
    recording = Recording()
    recording.check(recording.receive(recording.draw_link(1)))
    length, ranges = read_list(recording.list)
    most = len(recording.data)
    least = ranges[-1][0] if ranges and ranges[-1][1] in (None, most) else most
    saved, copy = recording.list.read_bytes(), recording.copy.read_bytes()
    # It may lose anything but its end.
    link = recording.draw_link(2) + packets_in(recording.draw_link(2, is_clean=True))[-1]

    for size in max(least - 1, 0), least, most, most + 1, random.randrange(2 * most):
        recording.list.write_bytes(saved)
        recording.copy.write_bytes(copy[:size].ljust(size, b"\0"))
        args = ["fill", 2, draw_name(recording.list), draw_name(recording.copy)]
        if size < least:
            expect_refusal("shorter", link, *args)
        elif size <= most:
            recording.check(recording.fill(link))
        elif length is not None:
            expect_refusal("longer", link, *args)
        else:
            result = run(*args, input=link)
            assert result.returncode == 2, f"fill exited with {result.returncode}, and not 2"
            assert b"longer" in result.stderr and recording.list.read_bytes() == saved


def unwanted_bytes_never_hold_a_refill_back():
    # The list wants the first 30 payloads of 1 TiB, which is too much to read in time.
    length = 1 << 40
    recording, wants_last = Recording(), random.random() < 0.5
    ranges = [(0, 30 * PAYLOAD)] + ([(length - 1, 1)] if wants_last else [])
    recording.list.write_bytes(make_list(length, ranges))
    recording.copy.touch()
    os.truncate(recording.copy, length)
    assert recording.fill(recording.draw_link(2)) == 1
    start = random.randbytes(30 * PAYLOAD)

    def send_file(size, *args):
        with tempfile.TemporaryFile(buffering=0) as source:
            # The recording begins wherever the file's position is.
            os.pwrite(source.fileno(), start, source.seek(random.choice([0, 7])))
            source.truncate(source.tell() + size)
            return run("send", *args, stdin=source)

    args = [3, random.randrange(100), recording.list]
    for size in random.randrange(len(start)), random.randrange(length), length - wants_last:
        wind_up = random.choice([[], ["--wind-up-after", random.randrange(40)]])
        from_file = send_file(size, *wind_up, *args)
        piped = run("send", *wind_up, *args, input=start[:size])
        assert from_file.returncode == 0 and from_file.stdout == piped.stdout

    whole = packets_in(send_file(length, 3, 0, recording.list).stdout)
    too_long = send_file(length + random.choice([1, length]), 3, 0, recording.list)
    assert too_long.returncode == 2 and b"".join(whole[:-1]).startswith(too_long.stdout)


TESTS = [
    any_name_leads_to_the_same_files,
    one_file_is_never_both_list_and_copy,
    a_run_has_its_files_to_itself,
    just_one_wins_if_runs_start_together,
    only_a_file_whose_size_fits_changes_the_list,
    unwanted_bytes_never_hold_a_refill_back,
]

with tempfile.TemporaryDirectory() as work:
    subprocess.run(["hosts/support/build.sh", work], check=True)
    PROGRAM = os.path.abspath(sys.argv[1]) if sys.argv[1:] else f"{work}/pass"
    MAKE_LIST = f"{work}/make_list"
    for test, seed in itertools.product(TESTS, range(100)):
        with tempfile.TemporaryDirectory(dir=work) as case, contextlib.chdir(case):
            random.seed(seed)
            try:
                test()
            except Exception as error:
                error.add_note(f"in {test.__name__}, with seed {seed}")
                raise
