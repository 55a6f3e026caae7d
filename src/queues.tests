// Makes queues for the tests of the rota and of the findings.
import ./ids { JobId }
import ./rota { Limit, Request, Rota }

pub fn job(number: Size) -> JobId { JobId { pid: number + 100, start_time: 0 } }

// Each word is a job, and each of its letters is a drive.
pub fn requests_of(words: Str) -> List<Request> {
  all = words.words().list()
  List.filled_by(all.size, at => Request {
    job: job(at),
    drives: all[at].char_list().map(letter => "{letter}"),
  })
}

pub fn rota_of(words: Str, limit: Limit = 5) -> Rota {
  var rota = Rota(limit)
  rota.update(requests_of(words))
  rota
}
