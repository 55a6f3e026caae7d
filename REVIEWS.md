# Reviews

## 2027-01-09, of fa056f4
I ran the built program against real processes, with a disk as `/old` and a memory file system named by `--drive` as `/new`. There was no spinning disk, and no rsync, pv, cpio or ddrescue.

These showed nothing wrong:
- 40 ways to type a copy in bash, with and without `--hold-shells`. No shell noticed a pause, and no pause killed a copy or started the next command early.
- cp, cat, dd and a tar pipeline of 1.5 GB each, taking turns. All came out the same, byte for byte.
- `--first` with tabs, newlines, accents, emoji and bytes that aren't UTF-8. It matched just what `--list` shows.
- 400 busy copies, eight restarts by `kill -9` during a pause, a linked ~/.cache, and wrong or huge options.

### Bugs
**1. A pause can cut short what `dd count=N` writes, and dd still exits with 0.**
- *Input:* While two other copies take turns on `/new` under `turns --turn 1s`, type `dd if=/dev/zero of=/new/img bs=1M count=4096 && touch ok &`.
- *Right answer:* A file of 4,294,967,296 bytes, as without `turns`. A pause should only delay a copy, and README.md's limits don't say that it can change what's written.
- *What it did:* In one run of three, the file had 4,294,463,488 bytes, and `ok` was made. dd printed `warning: partial read` and `4095+1 records in`, and `turns` said nothing. With two such dd commands as the only copies, one file in four was short from /dev/zero, and three in four from /dev/urandom (`count=2048`). Without `turns`, all four were whole. A dd between two plain files was unharmed.

**2. A copy that writes to its standard output loses its destination if it also has a snapshot, log or lock file open.** With the current folder on `/old`:

| Input | Right answer | What `--list` showed |
|-|-|-|
| `tar -g snap -cf - videos > /new/a.tar` | `new` is a destination | `old → old` |
| `tar -g snap -cf - videos \| gzip > /new/a.tgz` | the same | `old → old` |
| `tar -cvf - --index-file=log videos > /new/a.tar` | `old → new` | `old → old` |
| A script with `exec 9>lock; dd if=a of=/new/b &`, once the script has ended | `new` is a destination, as it was until then | `old → old` |
| `tar -g snap -cf - videos \| tar -xf - -C /new/x` | one copy | two, `old → old` and `- → new` |

- *Why:* SPEC.md has it find each job's destination, and give a job all its drives together. NOTES.md says that the command line decides whether a standard stream has the data, that a log doesn't count, and that processes are one copy if one feeds the other through a pipe. Without `-g snap`, the first and last lines are right.
- *What it did to the turns:* `tar -g snap -cf - videos | tar -xf - -C x` was the only copy running. Its two ends were measured against each other, and each was paused in turn. The combined speed was double the true one, and `--first='-C x'` marked only one end.

**3. `--program` misses some long names that aren't ASCII.** This is minor.
- *Input:* Run tar through a link named `копирование`, and then `turns --list --program копирование`.
- *Right answer:* The copy is listed, as it is under the name `kopieren-videos-alt`.
- *What it did:* It printed `No copies are running.`

### For the owner to decide
The first three aren't among README.md's limits, though rules 4 and 8 of NOTES.md seem to rule out the first two.
1. **A pause uses up a copy's time limit.** A copy of three seconds under `timeout 5` was killed while it waited. Should such a copy be `unsafe`, or is that one more limit?
2. **Killing the guardian too leaves copies paused for good.** `pidof` with the program's whole path names both processes. After `kill -9` of those, a copy stayed paused, and the next `turns` showed it as `stopped` and left it so. With the bare name, `pidof` and `pgrep` spare the guardian.
3. **`nohup` on the copy may not protect the script's other jobs.** In `nohup cp a b & other-job & sleep 9`, the copy is paused, and the system hangs up its process group when the script ends. The other job survived here, but test/script_ends.py notes that kernels differ on this.
4. **`--first` can do nothing at all.** This is NOTES.md's open question, and it arises with SPEC.md's own six copies. A marked copy that joined five others on one drive had one turn in six, just as they did. When all six were there from the start, it had four in six.
5. **Three of README.md's limits are easy to hit, and each happened as it warns.** `wait` typed at the prompt went on to the next command while the copy was paused, so `wait; rm -r a` would lose files. Ctrl-C on a script's `cp a b & wait` killed the paused copy. So did leaving the shell, and that includes `exec bash`, which hardly looks like leaving, and `exit` twice in dash.
6. **`kill -STOP` of a paused copy is undone,** as NOTES.md says. The copy ran again when `turns` quit.

### Seen, and harmless
- With `--hold-shells`, the shell in `cp a b & while kill -0 $!; do sleep .1; done` is now and then held for a moment, with its copy, which is otherwise `unsafe`.
- If ~/.cache is cleared while `turns` runs, a second one can start. Nothing was left paused when both had quit.
