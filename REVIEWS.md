# Reviews

## 2027-01-09, of fa056f4
I ran the built program against real processes, with a disk as `/old` and a memory file system named by `--drive` as `/new`. There was no spinning disk, and no rsync, pv, cpio or ddrescue.

These showed nothing wrong:
- 40 ways to type a copy in bash, with and without `--hold-shells`. No shell noticed a pause, and no pause killed a copy or started the next command early.
- cp, cat, dd and a tar pipeline of 1.5 GB each, taking turns. All came out the same, byte for byte.
- `--first` with tabs, newlines, accents, emoji and bytes that aren't UTF-8. It matched just what `--list` shows.
- 400 busy copies, eight restarts by `kill -9` during a pause, a linked ~/.cache, and wrong or huge options.

### Bugs
**1. A pause can cut short what `dd count=N` writes, and dd still exits with 0.**
- *Input:* While two other copies take turns on `/new` under `turns --turn 1s`, type `dd if=/dev/zero of=/new/img bs=1M count=4096 && touch ok &`.
- *Right answer:* A file of 4,294,967,296 bytes, as without `turns`. A pause should only delay a copy, and README.md's limits don't say that it can change what's written.
- *What it did:* In one run of three, the file had 4,294,463,488 bytes, and `ok` was made. dd printed `warning: partial read` and `4095+1 records in`, and `turns` said nothing. With two such dd commands as the only copies, one file in four was short from /dev/zero, and three in four from /dev/urandom (`count=2048`). Without `turns`, all four were whole. A dd between two plain files was unharmed.

**2. A copy that writes to its standard output loses its destination if it also has a snapshot, log or lock file open.** With the current folder on `/old`:

| Input | Right answer | What `--list` showed |
|-|-|-|
| `tar -g snap -cf - videos > /new/a.tar` | `new` is a destination | `old → old` |
| `tar -g snap -cf - videos \| gzip > /new/a.tgz` | the same | `old → old` |
| `tar -cvf - --index-file=log videos > /new/a.tar` | `old → new` | `old → old` |
| A script with `exec 9>lock; dd if=a of=/new/b &`, once the script has ended | `new` is a destination, as it was until then | `old → old` |
| `tar -g snap -cf - videos \| tar -xf - -C /new/x` | one copy | two, `old → old` and `- → new` |

- *Why:* SPEC.md has it find each job's destination, and give a job all its drives together. NOTES.md says that the command line decides whether a standard stream has the data, that a log doesn't count, and that processes are one copy if one feeds the other through a pipe. Without `-g snap`, the first and last lines are right.
- *What it did to the turns:* `tar -g snap -cf - videos | tar -xf - -C x` was the only copy running. Its two ends were measured against each other, and each was paused in turn. The combined speed was double the true one, and `--first='-C x'` marked only one end.

**3. `--program` misses some long names that aren't ASCII.** This is minor.
- *Input:* Run tar through a link named `копирование`, and then `turns --list --program копирование`.
- *Right answer:* The copy is listed, as it is under the name `kopieren-videos-alt`.
- *What it did:* It printed `No copies are running.`

### For the owner to decide
The first three aren't among README.md's limits, though rules 4 and 8 of NOTES.md seem to rule out the first two.
1. **A pause uses up a copy's time limit.** A copy of three seconds under `timeout 5` was killed while it waited. Should such a copy be `unsafe`, or is that one more limit?
2. **Killing the guardian too leaves copies paused for good.** `pidof` with the program's whole path names both processes. After `kill -9` of those, a copy stayed paused, and the next `turns` showed it as `stopped` and left it so. With the bare name, `pidof` and `pgrep` spare the guardian.
3. **`nohup` on the copy may not protect the script's other jobs.** In `nohup cp a b & other-job & sleep 9`, the copy is paused, and the system hangs up its process group when the script ends. The other job survived here, but test/script_ends.py notes that kernels differ on this.
4. **`--first` can do nothing at all.** This is NOTES.md's open question, and it arises with SPEC.md's own six copies. A marked copy that joined five others on one drive had one turn in six, just as they did. When all six were there from the start, it had four in six.
5. **Three of README.md's limits are easy to hit, and each happened as it warns.** `wait` typed at the prompt went on to the next command while the copy was paused, so `wait; rm -r a` would lose files. Ctrl-C on a script's `cp a b & wait` killed the paused copy. So did leaving the shell, and that includes `exec bash`, which hardly looks like leaving, and `exit` twice in dash.
6. **`kill -STOP` of a paused copy is undone,** as NOTES.md says. The copy ran again when `turns` quit.

### Seen, and harmless
- With `--hold-shells`, the shell in `cp a b & while kill -0 $!; do sleep .1; done` is now and then held for a moment, with its copy, which is otherwise `unsafe`.
- If ~/.cache is cleared while `turns` runs, a second one can start. Nothing was left paused when both had quit.

## 2027-01-09, of 4bc22f1
This looks where the review above didn't. The code is the same, and so are `/old`, `/new` and what the machine lacks. Where a drive is `better apart`, two of test/copier.py earned that result.

These showed nothing wrong:
- The full-screen display in tmux: sizes from 1×1 to 260×12, escapes and wide characters in a command, stray keys, and starting it with `&` and then `fg`.
- Output that's stuck or full, a killed guardian, six other signals, `nohup turns`, and removing the program while it ran.
- mv, and three tar copies through gzip or zstd, of 1.5 GB each, taking turns. All came out the same, byte for byte.
- `Next:` for 25 turns of seven copies on two drives, `--max-wait` of 1 and 2, and six copies with 40,000 arguments each.
- 46 ways to write a copy under `--list`, and some 35 ways for a script to leave one in the background, apart from those below.

### Bugs
**1. A live recording is paused like a copy, and loses most of what it's recording.**
- *Input:* While two copies take turns on `/new` under `turns --turn 2s`, start `cat DEVICE > /new/tape`, as one does to record a tape from /dev/video0. There's no capture card here, so one cat read a raw pseudo-terminal and another a UDP socket. Each was sent 10,000,000 bytes at about 500 kB/s, by a sender that doesn't wait.
- *Right answer:* Both files have 10,000,000 bytes, as they did without `turns`. A pause should only delay a copy, and README.md's limits don't warn of a source that can't wait. Someone gathering home videos may well be recording one meanwhile.
- *What it did:* It showed both as `- → new`, and gave each one turn in four. The files had 2,718,144 and 2,335,000 bytes, and neither cat nor `turns` said anything.

**2. A pipeline that branches is split into copies that wait for each other, and nearly stops.**
- *Input:* With the default options, and `/new` known to be `better apart` from copies that have since ended, run `tar -czf - videos | tee >(tar -xzf - -C /new/a) | tar -xzf - -C /new/b` on 1.5 GB.
- *Right answer:* It's one copy, and the only one, so it's never paused. NOTES.md says that processes are one copy if one feeds the other through pipes. It took 39 s without `turns`.
- *What it did:* It showed two copies, with one `waiting` and the other `running` at 0 B/s. After 200 s, 255 MB of the 1,500 had been copied. Without `z`, and with `--turn 3s`, it took 21 s in place of 2.
- `--list` is wrong for these too:

| Input | Right answer | What `--list` showed |
|-|-|-|
| `tar -cf - videos \| tee >(gzip > /new/a.tgz) \| md5sum` | `old → new` | `old → -` |
| `cat a.tar \| timeout 60 gzip \| dd of=/new/b` | one copy, `old → new` | two, `old → -` and `- → new` |

**3. A pause kills the copy in two kinds of script that README.md's limits don't cover.** Rule 8 of NOTES.md rules that out. In each case another copy has the drive, COPY is a long dd, and it lived on without `turns`.

| Input | Right answer | What it did |
|-|-|-|
| `(COPY & xargs sleep < list) &` in dash, or with `exec xargs` in bash, where `list` has `6` | The copy is `unsafe` and survives, as with `sleep 6` in place of xargs | It was paused, and died when xargs ended |
| `dash -c 'trap : CHLD; COPY & wait; touch next'` | `next` is made when the copy has ended, as it is in bash | `next` was made early, and the copy died |

**4. A busy cp is shown as `idle` at 0 B/s if its subshell has just read a large cached file.**
- *Input:* With `big` a file of 6.3 GB in the system's cache, and `turns --turn 2s`, run `(cksum big && cp big copy) &` in bash, all on `/old`.
- *Right answer:* `running`, at its true speed, as it is with `true` in place of cksum. NOTES.md keeps `idle` for a copy that moves under 64 KiB in half a turn.
- *What it did:* While the file grew at 400 to 1,200 MB/s, it showed `idle` and 0 B/s, apart from a flash of 5.2 GB/s after each 2 GB. Two such copies never finished a measurement, so they shared the drive throughout. With the default turn, a drive under about 140 MB/s would be slow enough for this, though I had none to try.

**More inputs for bug 2 of the review above,** since they may need more of its fix. In bash:
- `dd if=a of=/new/b 2> >(tee err)` is `old → -`, and so are `cat a` and `tar -cf - videos` with `> /new/b 2> >(tee err)`.
- A source can be lost too. After `while read -u 3 f; do dd if=a of=/new/b & done 3< /new/list`, the copy is `new → new`.

### For the owner to decide
1. **The two ends of a named pipe stall each other.** NOTES.md says that they're separate copies, but not what that costs. On a drive that's `better apart`, with `--turn 3s`, `tar -cf /new/fifo videos & tar -xf /new/fifo -C /new/b` took 12 s in place of 1, as in bug 2.
2. **Two copies that get along speak for all the others.** The two oldest of six didn't slow each other, so their drive was `fine together`, and the other four crawled at an eighth of their speed for 60 turns. Two copies that are held to a low speed would do the same. Should a result be measured again when the copies change?
3. **README.md's limit on `wait $!` holds for other languages too.** A Python script that starts some job, then a copy, and waits only for the job, killed its paused copy by ending. So did bash's `sleep 8 & p=$!; COPY & wait $p`, as README.md warns.
4. **`--pid $!` often watches nothing, and doesn't say why.** After `tar -cf - videos | gzip > /new/z &` that's gzip's pid, and after `dd … && next &` it's a subshell's. Both give `No copies are running.`, as do a pid that doesn't exist and `--program /usr/bin/dd`. A wrong `--drive` is refused.

### Seen, and harmless
- Ctrl-Z on `turns | tee log` stops only tee, so there's no prompt until Ctrl-C. That resumes the copies.
- While the terminal takes no output, the turns go on and q has no effect. `kill` resumes the copies at once.
