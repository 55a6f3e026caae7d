#!/usr/bin/env python3
"""Whatever else a real copy has open, the drives of its data count, and those of its logs don't."""
from sessions import expect_routes, make_endless_sources


def is_one_copy_across(routes):
    ends = [[end.split("+") for end in route.split(" → ")] for route in routes]
    return len(ends) == 1 and "here" in ends[0][0] and "memory" in ends[0][1]


make_endless_sources()
expect_routes([
    "tar -g snap1 -cf - videos > new/a.tar",
    "tar -g snap2 -cf - videos | gzip > new/a.tgz",
    "tar -g snap3 -cf - videos | tar -xf - -C new",
    "tar -cvf - --index-file=log videos > new/a.tar",
    "dd if=a of=new/b 2> >(tee err)",
    "cat a > new/b 2> >(tee err)",
    "tar -cf - videos > new/b 2> >(tee err)",
    "(exec 9>lock; dd if=a of=new/b &)",
    "(exec 9>lock; cat a | gzip > new/b &)",
    "echo a > new/list; (while read -u 3 f; do dd if=a of=new/b & done 3< new/list)",
], is_one_copy_across)

expect_routes([
    "cp -v a new/b > log",
    "cp -v a new/b > >(gzip > log.gz)",
    "tar -cvf new/a.tar videos > log",
], lambda routes: routes == ["here → memory"])

expect_routes([
    "(dd if=a of=new/b & dd if=a of=new/c & wait) 2>&1 | tee log",
    "(cp -v a new/b & cp -v a new/c & wait) | tee log",
], lambda routes: routes == ["here → memory"] * 2)
