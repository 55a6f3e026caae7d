// What the tests that survey a fake /proc have in common.
import ./programs
import ./survey { Scope, jobs }

pub type Few = Int where 0 <= it <= 3

// Each job's pids and drives, as in `[10, 11] /b>/c`.
pub fn found(scope: Scope = Scope { programs: programs.usual_programs() }) -> List<Text> {
  jobs(scope).map(job => {
    "{job.members.map(member => member.id.pid)} {job.source.drives.join("+")}>{job.destination.drives.join("+")}"
  })
}

// Commands that copy from /b to /c, with the descriptors that they do it by. 3 and 4 are for one
// file after another, and the rest stay open.
pub const usages: List<(Text, Text)> = [
  ("cp -v a b", "3<b1 4>c1"),
  ("mv a b", "3<b1 4>c1"),
  ("rsync -av a b", "3<b1 4>c1"),
  ("ddrescue a b", "8<b1 9>c1"),
  ("dd if=a", "0<b1 1>c1"),
  ("dd if=a of=b", "0<b1 1>c1"),
  ("cat a b", "3<b1 1>c1"),
  ("cat -u", "0<b1 1>c1"),
  ("cat a -", "0<b1 1>c1"),
  ("pv", "0<b1 1>c1"),
  ("tar cf - a", "3<b1 1>c1"),
  ("tar -C x -c -T -", "3<b1 1>c1"),
  ("tar --create a", "3<b1 1>c1"),
  ("tar --cre a", "3<b1 1>c1"),
  ("tar fcv x.tar a", "3<b1 9>c1"),
  ("tar gcf snap - a", "3<b1 1>c1"),
  ("tar -cf- a", "3<b1 1>c1"),
  ("tar -c --file - a", "3<b1 1>c1"),
  ("tar -c --file=- a", "3<b1 1>c1"),
  ("tar -cv --file=x.tar a", "3<b1 9>c1"),
  ("tar xv", "0<b1 4>c1"),
  ("tar -xv -f - --files-from list", "0<b1 4>c1"),
  ("tar -xv -Cclips -- -c", "0<b1 4>c1"),
  ("tar -xvfclips.tar", "8<b1 4>c1"),
  ("tar --extract --verbose --checkpoint --file a.tar clips", "8<b1 4>c1"),
  ("tar -xOf a.tar", "8<b1 1>c1"),
  ("tar x --to-stdout", "0<b1 1>c1"),
  ("cpio -oH newc", "3<b1 1>c1"),
  ("cpio -ovO x.cpio", "3<b1 9>c1"),
  ("cpio -iv -Hodc", "0<b1 4>c1"),
  ("cpio -i -F x.cpio", "8<b1 4>c1"),
  ("cpio -i --to-stdout", "0<b1 1>c1"),
  ("cpio -pdv copies", "3<b1 4>c1"),
]
