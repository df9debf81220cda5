#!/usr/bin/env python3
# Runs README.md's examples in order, and compares what each prints with what the page shows.
import datetime, os, pathlib, re, subprocess

# In this time zone it's about noon, so the date can't change during the run.
now = datetime.datetime.now(datetime.timezone.utc)
os.environ["TZ"] = f"LAB{now.hour - 12:+d}"

# The page's own day, and the expiry of a backup that's made on it, move to today.
expiry = now.date() + datetime.timedelta(days=42)
dates = {"2027-01-08": str(now.date()), "2027-02-19": str(expiry)}
page = (pathlib.Path(__file__).parent.parent / "README.md").read_text()
page = re.sub("|".join(dates), lambda found: dates[found[0]], page)

blocks = re.findall(r"^```(\w*)\n(.*?)^```$", page, re.MULTILINE | re.DOTALL)
assert blocks
for language, block in blocks:
    if language == "csv":
        pathlib.Path("day.csv").write_text(block)
        continue

    assert language == "console" and block.startswith("$ "), block
    for example in re.split(r"^\$ ", block, flags=re.MULTILINE)[1:]:
        command, shown = example.split("\n", 1)
        result = subprocess.run(re.sub("^flybook", '"$PROGRAM"', command), shell=True, text=True,
                                capture_output=True)
        assert (result.returncode, result.stdout, result.stderr) == (0, shown, ""), result
