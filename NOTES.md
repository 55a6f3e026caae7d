# Notes

## Open questions about the spec
- **What if the limit on waiting can't be met one group at a time?** Seven copies on one drive can't each have it alone within five turns. The limit wins: copies that have reached it run, even beside each other.
- **Should a copy in a terminal's foreground be paused?** Its shell would take the pause for Ctrl-Z and go on to its next command, which in `cp -r a b; rm -r a` loses files. The same goes for `cp -r a b & wait; rm -r a`. So such a copy is shown but left running, unless the owner passes `--foreground`.

## Rules that must always hold
1. A copy gets all its drives together or none of them.
2. No copy is passed over more than the set number of turns in a row.
3. Copies that share no drive are never paused for each other.
4. Quitting resumes everything that was paused, however the program ends.
5. Copies are kept apart only while they're being measured, or because a measurement showed that they do better apart.
6. A copy that someone else stopped is never resumed, and no signal reaches a stranger that was given a finished copy's process id.
