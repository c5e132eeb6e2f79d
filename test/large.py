#!/usr/bin/env python3
"""Runs the built program on a year of a busy office's mail, where the right answer is known."""
import csv
import datetime
import io
import os
import subprocess

PEOPLE = 80_000


def word(number):
    return "".join("bcdfghjkln"[int(digit)] + "a" for digit in str(number)).title()


def date(day):
    return datetime.date(2026, 1, 1) + datetime.timedelta(days=day)


def save(path, rows):
    with open(path, "w", newline="") as file:
        csv.writer(file).writerows(rows)


def show(table):
    command = [os.environ["PROGRAM"], "letters", "replies", "--as-of", "2027-01-08"]
    output = subprocess.check_output(command + ["--csv", "--show", table], text=True)
    return list(csv.DictReader(io.StringIO(output)))


letters, replies, campaigners, expected, strays = [], [], [], [], []
for person in range(PEOPLE):
    name = f"{word(person)} {word(person % 499)}"
    address, day, subject = f"{person} Elm Street", person % 300, "Pension delay"
    senator = f"Sen. {word(person % 47)}"
    story = ["answered", "acknowledged", "forwarded", "campaign"][person % 4]
    if story == "campaign":
        subject = "Wolves"
        campaigners.append(f"{name} <{address}>")
    urgent = "yes" if person % 3 == 0 else "no"
    letters.append([f"L{person}", date(day), name, address, subject, "", ""])
    if story in ("answered", "forwarded"):
        replies.append([f"R{person}", date(day + 9), "answer", name, f"Re: {subject}"])
    if story == "acknowledged":
        replies.append([f"R{person}", date(day + 1), "ack", name, subject])
        letters.append([f"M{person}", date(day + 30), name, "", "Reminder", "", urgent])
        mark = "urgent " if urgent == "yes" else ""
        expected.append((f"L{person}", name, f"{mark}answer: {subject}"))
    if story == "forwarded":
        letters.append([f"M{person}", date(day + 3), name, "", subject, senator, urgent])
        expected.append((f"L{person}", senator, f"copy of R{person}, about {name}"))
    if story == "answered" and person % 40 == 0:
        # This senator has forwarded others' letters on the subject, but nothing of this person's.
        replies.append([f"S{person}", date(day + 10), "copy", senator, f"{name}: {subject}"])
        strays.append((f"S{person}", senator))
for number in range(47):
    # The copies that each senator is sent fit their own letter, but are about constituents.
    senator = f"Sen. {word(number)}"
    letters.append([f"O{number}", date(0), senator, "", "Pension delays", "", ""])
    expected.append((f"O{number}", senator, "answer: Pension delays"))
replies.append(["F1", date(310), "form", "; ".join(campaigners), "Wolves"])

save("letters", [["id", "received", "from", "address", "subject", "via", "urgent"]] + letters)
save("replies", [["id", "sent", "kind", "to", "subject"]] + replies)

owed = [(row["Matter"], row["Owed to"], row["What"]) for row in show("waiting")]
assert sorted(owed) == sorted(expected)
assert sorted(row["Letter"] for row in show("matters")) == sorted(row[0] for row in letters)
assert sorted((row["Entry"], row["Person"]) for row in show("doubts")) == sorted(strays)

# A clerk makes 2,000 decisions of each kind. The one form is paired with 2,000 of its letters.
decisions, closed = [["date", "decision", "entry", "with", "note"]], set()
for person in range(0, PEOPLE, 40):
    name = f"{word(person)} {word(person % 499)}"
    closed.add(f"L{person + 1}")
    for row in [
        ["checked", f"S{person}", "", ""],
        ["name", name, f"Dr {name}", ""],
        ["close", f"L{person + 1}", "", "withdrawn"],
        ["join", f"L{person + 2}", f"M{person + 2}", ""],
        ["pair", "F1", f"L{person + 3}", ""],
        ["unpair", f"R{person + 4}", f"L{person + 4}", ""],
        ["separate", f"M{person + 5}", "", ""],
    ]:
        decisions.append([date(360)] + row)
save("decisions", decisions)

command = [os.environ["PROGRAM"], "letters", "replies", "--as-of", "2027-01-08"]
output = subprocess.check_output(command + ["--decisions", "decisions"], text=True)
waiting, doubts = [table.splitlines()[2:] for table in output.split("\n\n")]
reopened = [f"L{person + 4}" for person in range(0, PEOPLE, 40)]
separated = [f"M{person + 5}" for person in range(0, PEOPLE, 40)]
still_owed = [row[0] for row in expected if row[0] not in closed]
assert sorted(row.split()[3] for row in waiting) == sorted(still_owed + reopened + separated)
assert sorted(row.split()[0] for row in doubts) == sorted([f"R{id[1:]}" for id in reopened] + separated)
