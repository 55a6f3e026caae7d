# Notes

## Rules that must always hold
1. A copy gets all its drives together or none of them, its compressor's included. Outside README.md's limits, those always include the drives that its data comes from and goes to, whatever else it has open.
2. No copy is passed over more than the set number of turns in a row, and a turn counts as a copy's only if it really ran in it. That holds however often it becomes unsafe and safe again. So no pause lasts longer than that many turns and a third, give or take the moment needed to notice the end of each.
3. Copies that share no drive are never paused for each other. Those that do are kept apart only while they're being measured, or because a measurement showed that they do better apart.
4. Quitting resumes everything that was paused, shells included, however the program ends. What got a Ctrl-Z meanwhile then stops for that.
5. Programs that pass the same data along unnamed pipes are never made to wait for each other.
6. Outside README.md's limits, a copy or a shell that someone else stopped, before a pause or by Ctrl-Z during one, is never left running. No signal reaches a stranger that was given a finished copy's process id.
7. Copies are never held up by measuring that goes on without end.
8. Outside README.md's limits, and without `--foreground`, a pause never changes what a copy writes, kills it or starts the command after it early. A shell that's waiting for the copy never notices the pause, even while `turns` quits, crashes or is killed.
9. A shell is held only while a copy that it's waiting for is paused, give or take a look.
10. A mark only changes who goes first. It never keeps apart copies that would be left to share without it, or pauses one that would be left alone.

## Other rules

### Copies and their drives
- Processes are also one copy if one started the other, as in rsync.
- A copy's command is those of its watched programs, so `cat a | gzip | dd of=b` is shown as `cat a | dd of=b`.
- Linux before 5.14 doesn't say which pipe, socket or device is which. There the ends of a pipeline are separate copies, a compressor's file isn't seen, and a copy that reads any socket or device is `unsafe`.
- A copy counts as a new one when its oldest process ends, or when a process that was paused as part of another copy turns out to belong to it. Like any new copy, it's `idle` and runs until it has been seen to be busy.
- A copy's drives are those of the files that it has open, apart from logs and files that its parent has open too. A file that it has opened itself to append to is taken for a log. It keeps its last source and destination until it's seen to open another file at that end, even on no drive.
- Whether a standard stream has a copy's data or a log goes by its command line. For a program that isn't one of the usual ones, a file there counts if it has had over a hundredth of what the program has moved, or if it's the only one at that end and errors don't go there too. A pipe counts if it's the only one, or errors don't go there.
- A compressor is known by the names that its own package installs, such as zcat and unxz, so pigz isn't one. One that `--program` names is watched and paused like any other program.
- Network and memory file systems are on no drive, unless `--drive` names them. One file system can be named under several drives, as for a RAID.

### Copies that are left alone
- A copy is `idle` if it moves under 64 KiB in half a turn.
- A copy is `foreground` whether its shell is waiting for it in the foreground, in `$(...)` or by `& wait`. So is one whose parent acts like a shell with job control, by giving it a process group of its own and waiting, and `--hold-shells` holds that parent as it would a shell. It doesn't hold a script without job control.
- A copy also stays `foreground` if its shell seems to be waiting for some other command, or if a pause of that shell would be `unsafe` for a copy in its place. A shell that someone else stopped in `wait` can't be seen to be waiting, so its copies are `unsafe`.
- A copy's script is whichever process would have it hung up by ending, which needn't be its parent, or a shell. `nohup` only counts if it covers every copy in the process group, whatever they're piped to, and any subshell or inner script that's seen to be waiting for one of them.
- A script whose wait can't be seen is taken not to be waiting. That's so of a program that polls, of one other than xargs that has started another child since, and of bash when its latest job looks like a foreground command, as in `cp a b & sleep 9 & wait` on one line.
- xargs is only waiting for the copies that it started. If it's in a script's background, or a copy has its own process group, those are the ones whose program its command line names. sudo and the like are only waiting for their newest child.
- A shell in `read` or `$(...)` isn't at its prompt, and a script with `set -m` never is. A prompt or a wait can't be seen on a kernel without symbols, nor a script's wait on one that doesn't list a process's children, and the copy is then `unsafe`. The same goes for a prompt with no line editing, such as dash's, where the system doesn't let `turns` trace the shell.
- A shell that has left `turns` in the background isn't running it.
- A copy is also `unsafe` if its compressor reads a character device or a UDP socket, or if it isn't one of the usual programs and has opened one both ways. A device in another /dev, such as a container's, is taken for a character device other than /dev/null.

### Turns
- Among the marked copies, and then among the others, each turn goes to those that have waited longest, and the groups are picked one turn at a time. When that doesn't meet the limit on waiting, as with seven copies on one drive and a limit of five, the limit wins: copies that have reached it run, even beside each other.
- A turn ends at the first look after its time is up, and the next is a whole turn from then.
- A copy that appears during a turn counts as passed over once. When drives come free during a turn, waiting copies fill in without losing their place.
- While a copy that has become `unsafe` or `foreground` still has its place, it goes on being counted, and a turn doesn't end early for want of anyone waiting, except to begin a measurement. It loses its place once it has run for one whole turn.
- A copy is marked for as long as its command has the text, so a pipeline loses its mark if the part with that text ends. Marks play no part in choosing which copies to measure.
- A marked copy that appears during a turn doesn't take the drives from a copy that has already filled in.
- TURNS shows the last twelve turns. It leaves out those that began with nobody waiting, so two dots side by side needn't be turns in a row.

### Measurements and results
- A measurement counts as a turn for each of its two copies once that copy has run, though each rests for a third of it. Until then the second is shown as passed over, and it stays so if the turn ends first. Copies that share a drive with them wait.
- A copy that has reached the limit is never the second of a measurement, which might pass it over once more. If both copies have reached it, they're measured in a later turn.
- A measurement is cut short if one of its copies ends, comes to be left alone (as when it's idle) or changes which drives the two share, if a copy that has the turn moves onto their drives, or if a foreground, unsafe or protected copy begins or ceases to be busy on them. Each exact set of drives has its own count of these, which only a result for that set clears, and time doesn't.
- A result applies to every pair of copies that shares those drives. Each exact set of drives has its own row of `unclear` ones, which time doesn't clear. Until drives have a result, they're shared.
- A result, even `unclear`, that was measured beside several copies that couldn't be paused ends with the first of them to end, be idle, become one that can be paused, or leave all of the measured copies' drives, even if that one comes back. Like any result, it's dropped as a turn begins.

### Signals and quitting
- A shell that takes over half a second to stop is let go, and its copy runs until the next look. A shell's wait is taken not to change while it's held.
- After Ctrl-C, Ctrl-\, Ctrl-Z or `kill`, a paused copy is left to run for two seconds, and then until it moves data again. If only its shell got the signal, it runs for one look. Either way it's shown as `running` and keeps its place, and it only cuts others' measurement short if it goes on copying. Other signals wait for its turn.
- If someone resumes a paused copy, it's paused again until its turn.
- Only one `turns` runs for each home folder, by a lock on ~/.cache/turns. Ctrl-Z doesn't suspend it.
- It keeps running when the last copy ends. It exits with 0 after q or Q or when its reader goes away, with 2 for a wrong option, with 1 for any other failure, and by the signal if one ended it.
