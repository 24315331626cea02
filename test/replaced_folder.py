#!/usr/bin/env python3
"""Replaces or fills a folder on a real disk, while a slow book is being made for it."""
import os
import pathlib
import shutil
import signal
import subprocess
import time
from concurrent.futures import ThreadPoolExecutor

import program

pathlib.Path("slow.txt").write_text("12 hard 30x30 from 1\n")
pathlib.Path("short.txt").write_text("8 easy 6x6 from 1\n")
pathlib.Path("long.txt").write_text("16 easy 11x11 from 101\n")


def save(plan, folder):
    program.run(f"--book {plan} --out {folder}", timeout=60)


def contents(folder):
    return {path.name: path.read_bytes() for path in pathlib.Path(folder).iterdir()}


def remove_and_save(plan, folder):
    shutil.rmtree(folder)
    save(plan, folder)


def rename_and_save(plan, folder):
    os.rename(folder, f"{folder}-old")
    save(plan, folder)


def copy_in(plan, folder):
    save(plan, f"{folder}-other")
    shutil.copytree(f"{folder}-other", folder, dirs_exist_ok=True)


def run_slow_book(folder, meanwhile):
    """Returns how the run ended, and what `meanwhile` returned."""
    with subprocess.Popen(program.command(f"--book slow.txt --out {folder}"),
                          stdout=subprocess.PIPE, stderr=subprocess.PIPE, text=True) as slow:
        try:
            while not os.path.exists(folder) and slow.poll() is None:
                time.sleep(0.01)

            # Its puzzles take seconds. It's stopped among them, so that it's sure to finish last.
            time.sleep(0.2)
            slow.send_signal(signal.SIGSTOP)
            result = meanwhile()
            slow.send_signal(signal.SIGCONT)
            listing, message = slow.communicate(timeout=120)
            return (slow.returncode, listing, message), result
        finally:
            slow.kill()


def check_refused(replace, plan):
    def replace_and_read():
        replace(plan, folder)
        return contents(folder)

    folder = replace.__name__
    ended, other_book = run_slow_book(folder, replace_and_read)
    if contents(folder) != other_book:
        raise SystemExit(f"{folder}: {len(other_book)} pages became {len(contents(folder))}")
    assert ended == (
        1, "", "tanks: the folder already holds page-001.svg, and two books mustn't mix\n"), ended


def check_made_again():
    (code, listing, message), _ = run_slow_book("removed", lambda: shutil.rmtree("removed"))
    assert (code, len(listing.splitlines()), message) == (0, 12, ""), message
    assert sorted(contents("removed")) == [f"page-{number:03}.svg" for number in range(1, 16)]


with ThreadPoolExecutor() as pool:
    for check in [pool.submit(check_refused, remove_and_save, "short.txt"),
                  pool.submit(check_refused, rename_and_save, "long.txt"),
                  pool.submit(check_refused, copy_in, "short.txt"),
                  pool.submit(check_made_again)]:
        check.result()
assert not contents("rename_and_save-old"), "the refused run saved in the folder that was renamed"
