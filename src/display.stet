// Shows what the session posts, until it's canceled or nobody is looking any more.
import io
import tasks
import ./session { Board }

// Prints the page at each interval, unless it hasn't changed.
pub fn print_reports(interval: Duration) {
  var printed = ""
  while tasks.sleep(interval) is :woke {
    page = Board.read().map(line => "{line.text}\n").join("")
    if page == printed { continue }
    io.write_stdout("{page}\n") catch io.Error { reason: :canceled | :closed, .. } { return }
    printed = page
  }
}
