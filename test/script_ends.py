#!/usr/bin/env python3
"""A copy that would be hung up if its script ended is only paused while the script waits for it."""
from crowds import crowd_the_drive, watch
from feeding import begin, end_sleeps, expect_of_each, feed_until_each, finish
from harness import DD, end_turns, report, wait_until
from terminals import cases_of

turns = crowd_the_drive()
unsafe = cases_of("SH -c 'COPY & SLEEP'", "SH -c 'COPY && MARK & SLEEP'", "(COPY & SLEEP) &",
                  """SH -c 'SH -c "COPY &"; SLEEP'""")
# nohup doesn't cover the copy beside this one, or the end of its pipe. Not every kernel hangs up
# those that are running, so hangups.py can't judge these.
unsafe += cases_of("SH -c 'nohup COPY & COPY & SLEEP'", "SH -c 'nohup READ | cat >OUT & SLEEP'")
# Nor does it cover a subshell or an inner script that has more to do after the copy.
unsafe += cases_of("SH -c 'nohup COPY && MARK & SLEEP'",
                   "SH -c 'nohup COPY & nohup COPY && : & SLEEP'",
                   """SH -c 'SH -c "nohup COPY; MARK" & SLEEP'""")
# The second copy ignores SIGQUIT as a background one would, but the script ends when that one does.
unsafe += cases_of("""SH -c 'trap "" QUIT; COPY & COPY; :'""")
# xargs doesn't wait for what its shell left behind.
unsafe += cases_of("(COPY & xargs SLEEP </dev/null) &", "(COPY & exec xargs SLEEP </dev/null) &")
waited_for_later = cases_of("SH -c 'COPY & SLEEP; wait'",
                            "SH -c 'nohup COPY && MARK & SLEEP; wait'")
safe = cases_of("SH -c 'COPY & wait'", "SH -c 'COPY; MARK'", "SH -c 'nohup COPY & SLEEP'",
                "setsid SH -c 'COPY & SLEEP'", "COPY && MARK &", "SH -c 'COPY &'")
safe += cases_of("SH -c 'nohup COPY; MARK'", "SH -c 'nohup COPY & nohup COPY; :'",
                 """SH -c 'nohup SH -c "COPY; MARK" & SLEEP'""")
safe += cases_of("""exec bash -c "exec -a -SH SH -i"\n(COPY & COPY & wait) &""")  # a login shell
safe += cases_of(f"""printf '%s\\n' "COPY" "COPY" | cut -d' ' -f2- | xargs -P2 -L1 {DD} &""")
safe += cases_of("""bash -c 'trap : CHLD; COPY & wait; MARK' &""")
cases = unsafe + waited_for_later + safe
begin(cases)

feed_until_each(cases, lambda case, page: case.was_paused or (
    case not in safe and case.state(page) == "unsafe"), "each copy is paused or unsafe")
expect_of_each(unsafe + waited_for_later, lambda case: not case.was_paused, "these were paused:")
assert "its script" in report()

end_sleeps()
feed_until_each(waited_for_later, lambda case, _: case.was_paused, "a copy takes turns after all")
end_turns(turns)
expect_of_each(cases, lambda case: not case.has_left_mark(), "these went on too soon:")
finish(cases)
marking = [case for case in cases if "MARK" in case.name]
wait_until(lambda: all(case.has_left_mark() for case in marking), "the next commands have run")

# The owner can have such copies paused all the same.
cases = cases_of("SH -c 'COPY & SLEEP'")
begin(cases)
watch("--foreground")
feed_until_each(cases, lambda case, page: case.is_paused() and case.state(page) == "waiting",
                "each copy is paused")
