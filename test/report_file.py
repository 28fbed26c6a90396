#!/usr/bin/env python3
"""Tries --report with what the simulated machine lacks: a real terminal, links, devices, a write that's
cut short and output that's lost. Also saves the report of a game of three million rounds. Each check
runs in an empty folder of its own."""
import itertools
import os
import pty
import random
import resource
import signal
import subprocess
from pathlib import Path

PROGRAM = os.environ["PROGRAM"]
NO_ROUNDS = b"No rounds were played.\n"
OLD = b"Shopping list\n"
FIRST_LINE = b"penny game, seed 1\n"
report, game, held = Path("r.txt"), Path("me.txt"), Path("held.txt")


def run(*args, moves=b"", stdout=subprocess.PIPE, stderr=subprocess.PIPE, **options):
    return subprocess.run([PROGRAM, *args], input=moves, stdout=stdout, stderr=stderr, timeout=60, **options)


def long_moves():
    return "".join(random.Random(1).choices("HT", weights=[3, 2], k=3_000_000)).encode()


def limit_files(size=10):
    resource.setrlimit(resource.RLIMIT_FSIZE, (size, size))


def refuses(name, **options):
    ended = run("--report", name, **options)
    return (ended.returncode, ended.stdout) == (1, NO_ROUNDS) and ended.stderr.startswith(f"penny: {name}: ".encode())


def check_ctrl_c_on_the_screen():
    keyboard, terminal = pty.openpty()
    with subprocess.Popen([PROGRAM, "--seed", "1", "--report", report], stdin=terminal, stdout=terminal,
                          env={**os.environ, "TERM": "xterm"}) as player:
        os.close(terminal)
        shown = b""
        while b"Heads or tails?" not in shown:
            shown += os.read(keyboard, 65536)
        os.write(keyboard, b"hhthttt" * 4 + b"\x03")
        while not shown.endswith(b"of those coming.\r\n"):
            shown += os.read(keyboard, 65536)
    assert player.returncode == 130
    assert report.read_bytes() == shown[shown.index(b"The reader guessed 21 of 28 rounds (75%)."):].replace(b"\r", b"")


def check_a_long_game_from_a_pipe_and_replayed():
    report.write_bytes(OLD)
    moves = long_moves()
    played = run("--game", game, "--seed", "1", "--report", report, moves=moves, check=True)
    assert report.read_bytes() == played.stdout.split(b"\n\n", 1)[1]
    assert run("replay", game, "-q", "--report", "again.txt", check=True).stdout == report.read_bytes()
    assert Path("again.txt").read_bytes() == report.read_bytes()
    assert game.read_bytes() == FIRST_LINE + moves + b"\n"


def check_a_link_does_not_hide_a_game():
    saved = FIRST_LINE + long_moves() + b"\n"
    game.write_bytes(saved)
    os.symlink(game, "soft.txt")
    os.link(game, "hard.txt")
    assert refuses("soft.txt") and refuses("hard.txt")
    assert game.read_bytes() == saved


def check_any_other_link_is_followed():
    """It leads nowhere the first time, and to the first report the second."""
    os.symlink("elsewhere.txt", "link.txt")
    for _ in range(2):
        run("--report", "link.txt", check=True)
        assert os.path.islink("link.txt") and Path("elsewhere.txt").read_bytes() == NO_ROUNDS


def check_a_pipe_that_nobody_reads_does_not_hold_the_run_up():
    os.mkfifo("pipe")
    assert refuses("pipe")


def check_a_device_or_a_stream_that_is_no_ordinary_file_takes_the_report():
    assert run("--report", os.devnull, check=True).stdout == NO_ROUNDS
    assert run("--report", "/dev/stderr", check=True).stderr == NO_ROUNDS


def check_a_write_that_stops_after_ten_bytes():
    report.write_bytes(OLD)
    for name in [report, "missing.txt"]:
        ended = run("--report", name, preexec_fn=limit_files)
        assert (ended.returncode, ended.stdout) == (1, NO_ROUNDS), ended
    assert report.read_bytes() == OLD and not os.path.exists("missing.txt")


def check_an_ordinary_file_is_refused_through_an_open_stream():
    """It can't be replaced all at once."""
    for before, mode, limit in itertools.product([OLD * 20, b""], ["ab", "r+b"], [limit_files, None]):
        held.write_bytes(before)
        with open(held, mode) as stream:
            refused = refuses(f"/dev/fd/{stream.fileno()}", pass_fds=[stream.fileno()], preexec_fn=limit)
        assert held.read_bytes() == before and refused, (mode, limit, held.read_bytes())


def check_a_file_never_has_part_of_a_report():
    """However it's named, and wherever the write stops, it's as it was or has the whole report."""
    game.touch()
    os.symlink(held, "to_held")
    os.symlink("/dev/fd", "streams")
    os.symlink("/dev/stdin", "to_stdin")
    folder = os.open(".", os.O_RDONLY)
    names = [held, held.resolve(), "to_held", "/dev/stdin", "/dev/fd/0", "//dev/./fd/0", os.path.relpath("/dev/fd/0"),
             "/proc/self/fd/0", "streams/0", "to_stdin", f"/dev/fd/{folder}/{held}"]
    for name, before, size in itertools.product(names, [OLD, b""], [0, 1, len(NO_ROUNDS) - 1, len(NO_ROUNDS)]):
        held.write_bytes(before)
        with open(held, "r+b") as stream:
            ended = run("replay", game, "--report", name, moves=None, stdin=stream, pass_fds=[folder],
                        preexec_fn=lambda: limit_files(size))
        assert (ended.returncode, held.read_bytes()) in [(1, before), (0, NO_ROUNDS)], (name, size, held.read_bytes())


def check_a_file_that_takes_the_output_or_the_messages_gets_nothing_else():
    for name in ["stdout", "stderr"]:
        held.write_bytes(OLD)
        with open(held, "ab") as stream:
            ended = run("--report", f"/dev/{name}", **{name: stream})
        added = held.read_bytes().removeprefix(OLD)
        printed, said = (added, ended.stderr) if name == "stdout" else (ended.stdout, added)
        assert held.read_bytes().startswith(OLD) and (ended.returncode, printed) == (1, NO_ROUNDS), name
        assert said.startswith(f"penny: /dev/{name}: ".encode()) and said.count(b"\n") == 1, said


def check_a_report_is_not_saved_if_the_output_is_lost():
    report.write_bytes(OLD)
    unread, output = os.pipe()
    os.close(unread)
    assert run("--report", report, stdout=output).returncode == run(stdout=output).returncode == -signal.SIGPIPE
    if os.path.exists("/dev/full"):
        with open("/dev/full", "w") as full:
            ended, plain = run("--report", report, stdout=full), run(stdout=full)
        assert (ended.returncode, ended.stderr) == (101, plain.stderr) and plain.returncode == 101
    assert report.read_bytes() == OLD


top = Path.cwd()
for check in [value for name, value in globals().items() if name.startswith("check_")]:
    (top / check.__name__).mkdir()
    os.chdir(top / check.__name__)
    check()
    print("passed", check.__name__)
