#!/usr/bin/env python3
"""Puts another book in a folder on a real disk, while a slow one is being made for it."""
import os
import pathlib
import shutil
import signal
import subprocess
import time

pathlib.Path("slow.txt").write_text("12 hard 30x30 from 1\n")
pathlib.Path("short.txt").write_text("8 easy 6x6 from 1\n")
pathlib.Path("long.txt").write_text("16 easy 11x11 from 101\n")


def command(plan, folder):
    return [os.environ["PROGRAM"], "--book", plan, "--out", folder]


def save(plan, folder):
    subprocess.run(command(plan, folder), stdout=subprocess.DEVNULL, check=True, timeout=60)


def contents(folder):
    return {path.name: path.read_bytes() for path in pathlib.Path(folder).iterdir()}


def remove_and_save(plan, folder):
    shutil.rmtree(folder)
    save(plan, folder)


def rename_and_save(plan, folder):
    os.rename(folder, f"{folder}-old")
    save(plan, folder)


def copy_in(plan, folder):
    save(plan, f"{folder}-other")
    shutil.copytree(f"{folder}-other", folder, dirs_exist_ok=True)


for replace, plan in [(remove_and_save, "short.txt"), (rename_and_save, "long.txt"),
                      (copy_in, "short.txt")]:
    folder = replace.__name__
    slow = subprocess.Popen(command("slow.txt", folder),
                            stdout=subprocess.PIPE, stderr=subprocess.PIPE, text=True)
    try:
        while not os.path.exists(folder) and slow.poll() is None:
            time.sleep(0.01)

        # Its puzzles take seconds. It's stopped among them, so that the other book is sure to win.
        time.sleep(0.2)
        slow.send_signal(signal.SIGSTOP)
        replace(plan, folder)
        other_book = contents(folder)
        slow.send_signal(signal.SIGCONT)
        listing, message = slow.communicate(timeout=120)
    finally:
        slow.kill()

    if contents(folder) != other_book:
        raise SystemExit(f"{folder}: {len(other_book)} pages became {len(contents(folder))}")
    assert (slow.returncode, listing, message) == (
        1, "", "tanks: the folder already holds page-001.svg, and two books mustn't mix\n")
