# Notes

## Open questions about the spec
- **Are "today's labels" printed before or after the work is recorded?** After. A label is issued
  only by a saved record, so a printed label can't later go to another bottle.
- **Which generation is a restarted bottle?** The backup's own. The next transfer adds one.
- **Which backup is "best"?** The one of the highest generation, which loses the least evolution.
- **What is a "severe" drop?** Losing half of the flies in one generation, or having fewer than 50.
  Each population can have its own numbers.
- **Does a mix-up spare what left the bottle before it happened?** No. The book can't know when it
  happened, so all that ever came from the bottle is flagged.

## Rules that must always hold
1. Everything that came from a compromised bottle is flagged, even through pooling, and nothing
   else is.
2. A population restarts only from its own backup, which is clean and hasn't expired.
3. A restart resumes at the backup's generation number.
4. If a population has such a backup, the best one is proposed.
5. No label is ever given out twice.
6. What has been recorded is never lost or rewritten, by a crash, a refused command or two
   technicians working at once.
7. A severe drop in a population never goes unreported.
