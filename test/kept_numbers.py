#!/usr/bin/env python3
"""Checks that No. 4 keeps its tanks, totals, steps and answer, at every size and grade."""
import hashlib

import program

# For each size, how the SHA-256 of the output begins, from easy to hard. Editors keep puzzles by
# their numbers, so if one of these differs, mend the program and not the table.
DIGESTS = {
    5: ["736487e21c43", "f07f21f31105", "c9d7163be3ef"],
    6: ["782280562283", "6d54320cad2c", "c314ee7b8011"],
    7: ["6435b7dbccd9", "6827c290c2fc", "65d51662b223"],
    8: ["94669edee8c0", "4d3847eed84d", "7f4ab3885e2e"],
    9: ["13fe40cf51f4", "f78f56e53e9d", "ef08c430b513"],
    10: ["502883491eaf", "84d548d97108", "47c2478fb030"],
    11: ["9452f73a52a9", "7d83894aa3a9", "86df0e801d24"],
    12: ["cce34a9631f8", "a9c27957f692", "1f933408299f"],
    13: ["7894eb0d10ec", "7bb4ea778edd", "c1f73125b614"],
    14: ["f9c14e97e894", "7613f333b189", "b764ab0df36a"],
    15: ["0e7677e564e2", "9c2ad8b10b60", "0d610636907c"],
    16: ["349133a44693", "fa377de1fa68", "1ba1a0c84890"],
    17: ["725d6477d238", "eec15c783039", "209edfc713b8"],
    18: ["8eddbde9f931", "60f3fca001ec", "f700ffa0643a"],
    19: ["d79e18eb0ccd", "9a9f9da9b3d4", "892caa4257ca"],
    20: ["6e246f11e193", "9ebd2b686aa5", "451a4ba899bf"],
    21: ["d7ca34e38fc5", "95f8915d8b0f", "7ded446c3f57"],
    22: ["821501a64816", "098cb5e852b4", "d70de36269b3"],
    23: ["e88b6c029feb", "651e8320d53f", "7d0e7e12f3e0"],
    24: ["3864b19332d1", "3c532e0229b7", "2a179c8c0a00"],
    25: ["2aff5632afd5", "c474e717e582", "5fe618833753"],
    26: ["203ab8ff70ef", "45395b2a70fc", "febe5e857ce5"],
    27: ["cd53f4f00f01", "a908a48dae43", "ae1256793587"],
    28: ["2e9f6be5ca49", "8b6b7fecbe3c", "3cf2bf6fc1b8"],
    29: ["ace4236bf1f1", "909b27911769", "747738b3e502"],
    30: ["e5012e36b118", "49509dd8dadf", "5ad79dd896d4"],
}

for size, digests in DIGESTS.items():
    for grade, digest in zip(["easy", "medium", "hard"], digests):
        options = f"--size {size} --grade {grade} --seed 4 --answers --explain"
        printed = program.run(options).stdout.encode()
        if not hashlib.sha256(printed).hexdigest().startswith(digest):
            raise SystemExit(f"{options}: this isn't the puzzle that the number made before")
