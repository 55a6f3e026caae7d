// Things that may happen to a household, for the generated tests to draw, and what those expect.
import ./household { Household, Meddling }
import ./rules { Rules }
import ./survey { Job }

pub table Disk | letter: Str {
  a            | "a"
  b            | "b"
  c            | "c"
  fast         | "D"
}

pub type Event =
  | start(Disk, Disk)
  | finish(u8)
  | move(u8, Disk)
  | stall(u8)
  | meddle(u8, Meddling)
  | wait

pub type Events = List<Event> where it.size <= 80
pub type SmallLimit = Int where 1 <= it <= 3

pub fn apply(edit house: Household, event: Event) {
  count = house.jobs.size
  match event {
    :start(from, to) => house.start("{from.letter}{to.letter}")
    :finish(n) if count > 0 => _ = house.jobs.remove(Int(n) % count)
    :move(n, to) if count > 0 => house.jobs[Int(n) % count].source.drives = [to.letter]
    :stall(n) if count > 0 => house.stalled = [house.jobs[Int(n) % count].id.pid]
    :meddle(n, meddling) if count > 0 => house.meddle(Int(n) % count, meddling)
    else => {}
  }
}

pub type Seconds = Int where 1 <= it <= 9
pub type Scene = event(Event) | start_loop(Disk, Disk, Seconds)

// Things that may happen in any part of a turn, each with the number of looks until the next.
pub type Story = List<(Scene, Seconds)> where it.size <= 12

pub table Gap | time: Duration {
  usual       | 1s
  early       | 130ms
  odd         | 1700ms
  late        | 4s
  whole_turn  | 9s
  long_sleep  | 40s
}

// The times between looks, which repeat.
pub type Pace = List<Gap> where 1 <= it.size <= 7

// Plays the story, and then lets any loops go on for a while.
pub fn play(edit house: Household, story: Story, after_each_look: fn(Household)) {
  play_at(edit house, [:usual], story, (now, _) => after_each_look(now))
}

pub fn play_at(
  edit house: Household,
  pace: Pace,
  story: Story,
  after_each_look: fn(Household, Duration),
) {
  var looks = 0
  for (scene, count) in story + [(Scene.event(:wait), 9); 12] {
    match scene {
      :event(event) => apply(edit house, event)
      :start_loop(from, to, length) => house.start_loop("{from.letter}{to.letter}", 1s * length)
    }

    for _ in 0..count {
      elapsed = pace[looks % pace.size].time
      looks += 1
      house.tick(elapsed)
      after_each_look(house, elapsed)
    }
  }
}

// Each of the turns, and the third of one, may have ended during a wait for a look.
pub fn expect_pauses_within_limit(house: Household) {
  Rules { turn, max_wait, .. } = house.plan.rules
  for _, gaps in house.pauses {
    others = gaps.sorted().first_items(max(gaps.size - max_wait - 1, 0))
    expect others.sum(gap => gap.ms()) * 1ms < turn * max_wait + turn / 3
  }
}

pub fn shared_drives(a: Job, b: Job) -> List<Text> {
  (a.source.drives + a.destination.drives).filter(drive => household.uses(b, drive))
}

// Whether it's one of a trial's two copies, or shares a drive with one.
pub fn is_near_trial(house: Household, job: Job) -> Bool {
  current = house.plan.on_trial else return false
  house.jobs.any(other => {
    [current.first, current.second].has(other.id) and not shared_drives(job, other).is_empty()
  })
}
