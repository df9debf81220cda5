#!/usr/bin/env python3
# Runs each command on a book of 60 populations and 500 generations, which has 180,240 labels.
import datetime, json, os, subprocess, time

POPULATIONS, GENERATIONS, BOTTLES = 60, 500, 4

# In this time zone it's about noon, so the date can't change during the run.
now = datetime.datetime.now(datetime.timezone.utc)
os.environ["TZ"] = f"LAB{now.hour - 12:+d}"
today = now.date()
items, live = [], {}


def add(population, kind, generation, made, parents, line):
    items.append(dict(population=population, kind=kind, generation=generation, made=str(made),
                      flies=200, parents=parents, line=line))
    return len(items) - 1


def label(position):
    return f"{items[position]['population']}-{position + 1}"


def run(*arguments, code=0, says=""):
    start = time.monotonic()
    result = subprocess.run([os.environ["PROGRAM"], *arguments], text=True, capture_output=True)
    print(f"{time.monotonic() - start:5.2f} s  {' '.join(arguments):.80}")
    assert result.returncode == code and says in result.stderr, result.stderr
    return result.stdout


names = [f"P{number}" for number in range(POPULATIONS)]
for generation in range(GENERATIONS + 1):
    made = today - datetime.timedelta(days=14 * (GENERATIONS + 1 - generation))
    for name in names:
        parents = live.get(name, [])
        line = items[parents[0]]["line"] if parents else len(items)
        kind = "transferred" if parents else "founder"
        live[name] = [add(name, kind, generation, made, parents, line) for _ in range(BOTTLES)]
        if parents:
            expires = made + datetime.timedelta(days=42)
            add(name, {"backup": str(expires)}, generation - 1, made, parents, line)
            add(name, {"sample": ""}, generation, made, live[name][:1], line)

with open("flybook.json", "w") as book:
    json.dump(dict(populations={name: {} for name in names}, items=items), book)

assert run("today").count(": transfer ") == POPULATIONS
assert len(run("status").splitlines()) == 1 + POPULATIONS
assert len(run("history", "P0").splitlines()) == 2 + GENERATIONS + 1
assert "no severe drops" in run("drops")
assert "Children" in run("show", "P0-1")
assert "gen 501" in run("transfer", *map(label, live["P1"]), "-n", "800", "--backup", "100")

# A mix-up in one founder reaches all that its population ever had, apart from the other founders.
assert run("mixup", "P0-1").count("FLAGGED") == 1 + GENERATIONS * (BOTTLES + 2)
assert "no clean, unexpired backup" in run("trace", "1")

backup = label(live["P2"][-1] + 1)
assert f"restart from {backup} at generation 499" in run("mixup", *map(label, live["P2"]))
assert "gen 499" in run("restart", "P2", "--from", backup, "-n", "800")
assert len(run("labels").splitlines()) == 3
assert len(run("discard-expired").splitlines()) == POPULATIONS * (GENERATIONS - 3)
assert "(expired)" not in run("today")
assert "FLAGGED" in run("found", "Late", "--from", label(live["P2"][0]), "-n", "200")

# Clearing up a population's 2,000 emptied bottles is no drop, but losing every current bottle is.
emptied = [at for at, item in enumerate(items[:live["P3"][0]])
           if item["population"] == "P3" and item["kind"] in ("founder", "transferred")]
assert "severe drop" not in run("discard", *map(label, emptied))
current = [label(at) for name in names[3:] for at in live[name]]
assert run("discard", *current).count("from 800 to 0 flies") == POPULATIONS - 3
assert "severe drop" not in run("undo-discard", *current)


def record(sheet, flies):
    with open("sheet.csv", "w") as file:
        file.write(sheet.replace(",,\n", f",{flies},\n"))
    return run("record", "sheet.csv")


# A day's work is planned and cancelled. Then it's done, with pools in about half of the populations.
due = POPULATIONS - 3
assert record(run("plan", "--backup"), "-").count("P") == due * 2 * BOTTLES
run("plan", *names[3:30], "--pool", "--backup")
sheet = run("plan", "--backup", says="already reserved, and unchanged: P3-")
rows = sheet.splitlines()[1:]
assert len(rows) == 27 * (BOTTLES + 1) + 30 * 2 * BOTTLES
assert ([line.split()[0] for line in record(sheet, 200).splitlines()]
        == [row.split(",")[0] for row in rows])
assert record(sheet, 200) == ""
assert ": transfer " not in run("today")

# The widest sheet of 500 rows has 500 parents in each.
run("found", "Wide", *["-n", "200"] * 500, "--date", str(today - datetime.timedelta(days=14)))
sheet = run("plan", "Wide", "--pool")
rows = [row.split(",") for row in sheet.splitlines()[1:]]
reserved = ", ".join(row[0] for row in rows)
assert run("plan", "Wide", says=f"unchanged: {reserved}\n") == sheet
run("transfer", *rows[0][4].split(), "-n", "100", code=1, says=f"record or cancel {reserved}\n")
assert record(sheet, 100).endswith("from 100000 to 50000 flies\n")

# A restart pools 500 backups, and is compared with their generation just once.
bottle = run("found", "Vials", "-n", "1000").split()[0]
vials = [line.split()[0] for line in run("backup", bottle, *["-n", "2"] * 500).splitlines()]
restarted = run("restart", "Vials", *[f"--from={vial}" for vial in vials], "-n", "250", "-n", "250")
assert restarted.endswith("from 1000 to 500 flies\n")
assert run("mixup", vials[-1]).count("FLAGGED") == 3
