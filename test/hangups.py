#!/usr/bin/env python3
"""However a script starts a copy and whatever it does next, the copy is left alone just when a
pause would have it hung up. The real kernel is the judge of that."""
import os
import shlex
import shutil
import signal
import sys
import time

from crowds import crowd_the_drive
from feeding import begin, end_sleeps, feed_until_each, finish
from harness import DD, end_turns, wait_until
from processes import send
from terminals import Case

os.symlink(shutil.which("timeout"), "sudo")  # Like sudo, it only waits for its own command.

STARTS = ["COPY &", "COPY && : &", "(COPY &);", "COPY & COPY &", "timeout 200 COPY &",
          "setsid COPY &", "nohup COPY &"]
SEQUELS = ["SLEEP", "SLEEP; :", "answer=$(SLEEP)", ":; SLEEP & wait", "wait",
           "exec xargs SLEEP </dev/null"]
scripts = [f"{start} {sequel}" for start in STARTS for sequel in SEQUELS]
scripts += [
    # A foreground command that looks like a background one, and one that's never the same twice.
    'trap "" INT QUIT; COPY & SLEEP; :', 'COPY & (trap "" INT QUIT; SLEEP); :',
    "(COPY & SLEEP; :) & wait", "COPY & SH -c 'SLEEP; :' </dev/null; :",
    "SLEEP & last=$!; COPY & while test -e /proc/$last/exe; do sleep 0.001; done",
    # Other ways to wait, and not to.
    "READ | cat | cat >OUT; :", "READ | cat >OUT & SLEEP; :", "answer=$(COPY 2>&1); :",
    "timeout 200 COPY; :", "COPY & timeout 200 SLEEP; :", "COPY & SLEEP | cat; :",
    "COPY & COPY && : & wait",
    f"""COPY & {sys.executable} -c 'import os; os.system("SLEEP")' </dev/null; :""",
    "COPY >/dev/null & SLEEP </dev/null; :", 'dash -c "COPY & COPY & wait" & wait',
    """printf '%s\\n' "COPY" "COPY" | xargs -P2 -L1 env; :""",
    # Other programs that take over a shell's children, and xargs in a script's background.
    "COPY && : & exec ./sudo --foreground 200 SLEEP", "SLEEP | { COPY & exec xargs true; }",
    "(COPY & exec xargs SLEEP </dev/null) & wait",
    f"""printf '%s\\n' "COPY" "COPY" | cut -d' ' -f2- | xargs -P2 -L1 {DD} & wait""",
    """printf '%s\\n' "COPY; :" "COPY; :" | xargs -P2 -I@ SH -c @; :""",
    """printf '%s\\n' "COPY" "COPY" | xargs -P2 -L1 timeout 200; :""",
]

# These are waiting, but /proc shows nothing to tell bash's last job from a foreground command.
UNTELLABLE = ["bash: bash -c 'set -m; COPY && : & :; SLEEP & wait'",
              "bash: bash -c 'COPY & SLEEP & wait'"]
scripts.append("COPY & SLEEP & wait")

turns = crowd_the_drive()
cases = [Case(shell, line.replace("SH", shell))
         for shell in ("bash", "dash")
         for line in [*(f"SH -c {shlex.quote(script)}" for script in scripts),
                      *(f"(COPY & {sequel}) &" for sequel in SEQUELS),
                      *(f"SH -c 'set -m; COPY && : & {sequel}'" for sequel in SEQUELS)]]
begin(cases)

feed_until_each(cases, lambda case, page: case.was_paused or case.state(page) == "unsafe",
                "each copy is paused or unsafe")
spared = [case for case in cases if not case.was_paused and case.name not in UNTELLABLE]
others = [case for case in cases if case not in spared]

# Each one that was left alone was so for a reason.
for case in spared:
    send(case.pid, signal.SIGSTOP)
wait_until(lambda: all(case.is_paused() for case in spared), "they are paused too")
end_sleeps()
feed_until_each(spared, lambda case, _: case.has_ended(), "the system has killed them")
time.sleep(1)  # Nothing shows that every other script has had its chance to end.

end_turns(turns)
finish(others)
