"""Runs the built program, $PROGRAM, for the scripts in this folder, and reads its report."""
import os
import re
import subprocess


def run(arguments):
    """Returns the report. The run has to exit with 0."""
    command = [os.environ["PROGRAM"], *arguments.split()]
    return subprocess.run(command, stdout=subprocess.PIPE, text=True, check=True).stdout


def pieces_and_seams(report):
    """Returns how many triangles each ready piece has, and how long each seam is, least first."""
    report = report.replace(",", "")
    counts = re.findall(r"Piece \w+: (\d+) triangles? ready to cut", report)
    lengths = re.findall(r"Seam \d+: .* ([\d.]+) mm", report)
    return sorted(map(int, counts)), sorted(map(float, lengths))
