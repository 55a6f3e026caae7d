// Measures whether two jobs do better apart. A trial takes one turn, in three equal parts: the
// first job alone, the second alone, and then both.
import ./ids { Drive, JobId }

pub type Part = first_alone | second_alone | both

// The bytes that each job moved in the time that was measured.
data Tally { time: Duration = 0s, first: Int = 0, second: Int = 0 }

pub type Trial {
  pub readonly first: JobId,
  pub readonly second: JobId,
  pub readonly drives: List<Drive>,  // the drives that both of them use
  pub readonly length: Duration,
  pub readonly age: Duration = 0s,
  tallies: [Tally; 3] = [Tally {}; 3],
}

pub fn Trial.new(first: JobId, second: JobId, drives: [Drive], length: Duration) -> Trial {
  Trial { first, second, drives, length }
}

pub fn Trial.part(self) -> Part {
  if @age < @length / 3 {
    :first_alone
  } else if @age < @length * 2 / 3 {
    :second_alone
  } else {
    :both
  }
}

pub fn Trial.resting(self) -> JobId? {
  match @part() {
    :first_alone => @second
    :second_alone => @first
    :both => none
  }
}

// Adds what the two jobs have moved since the last call. The first third of each part is left out,
// since a drive is then still spinning up, or writing out what a paused job left in the cache.
pub fn Trial.record(edit self, elapsed: Duration, first_bytes: Int, second_bytes: Int) {
  claim @age == old @age + elapsed and @length == old @length
  claim @first == old @first and @second == old @second and @drives == old @drives

  index = Int(@part())
  if @age >= @length * (3 * index + 1) / 9 {
    edit tally = @tallies[index]
    tally.time += elapsed
    tally.first += first_bytes
    tally.second += second_bytes
  }

  @age += elapsed
}

// How much the jobs get done together, as a percentage of what they get done by taking turns. Each
// is compared with its own speed alone, so that a fast job can't hide what it does to a slow one.
// It's none if a part wasn't measured, or a job moved nothing even when it was alone.
pub fn Trial.together_percent(self) -> Int? {
  [first_alone, second_alone, both] = @tallies
  if @tallies.any(tally => tally.time <= 0s) or first_alone.first == 0 or second_alone.second == 0 {
    return none
  }

  first_share = speed(both.first, both.time) / speed(first_alone.first, first_alone.time)
  second_share = speed(both.second, both.time) / speed(second_alone.second, second_alone.time)
  (100.0 * (first_share + second_share)).round().to_int()
}

fn speed(bytes: Int, time: Duration) -> F64 { F64(bytes) / time.float_seconds() }

// A small loss could be noise, and isn't worth a pause.
pub fn is_better_apart(together_percent: Int) -> Bool { together_percent < 90 }
