// Shows what the session posts, until it's canceled or nobody is looking any more.
import io
import tasks
import terminal
import extra/tui
import ./session { Board }
import ./view { Line, Tone }

// Prints the page at each interval, unless it hasn't changed.
pub fn print_reports(interval: Duration) {
  var printed = ""
  while tasks.sleep(interval) is :woke {
    page = Board.read().map(line => "{line.text}\n").join("")
    if page == printed { continue }
    io.write_stdout("{page}\n") catch io.Error { reason: :canceled | :closed, .. } { return }
    printed = page
  }
}

const redraw_interval = 250ms

// Keeps the page on a full screen, until a key says to quit.
pub fn run_screen(screen: terminal.Screen) {
  var output = tui.Display.new(tui.Modes { palette: terminal.palette(:output) })
  var keys = tui.InputParser.new(4096)
  while not tasks.is_canceled() {
    drawing = output.draw(frame_of(Board.read(), screen.size()))
    io.write_stdout(drawing) catch io.Error { reason: :canceled | :closed, .. } { return }

    (input, was_resized) = tasks.limit_waits(redraw_interval, () => {
      tasks.race(() => Stdin.read(4096), () => screen.wait_for_resize())
    })

    if was_resized { output.invalidate() }
    match input {
      :ok(bytes) => keys.push(bytes)
      :timed_out | :canceled => keys.flush()
      :closed | :failed(_) | :malformed => return  // The terminal has gone.
    }

    while keys.next() is some(event) {
      if event is :key(:char('q' | 'Q'), :plain) | :key(:char('c'), :ctrl) { return }
    }
  }
}

table style_of(tone: Tone) -> tui.Style {
  :title   => tui.Style { bold: true }
  :plain   => tui.Style {}
  :running => tui.Style { color: :green }
  :waiting => tui.Style { color: :yellow }
  :faint   => tui.Style { dim: true }
}

fn frame_of(page: [Line], size: (Int, Int)) -> tui.Frame {
  var frame = tui.Frame.new(size)
  if frame.rows == 0 { return frame }

  last_row = frame.rows - 1
  shown = page.first_items(last_row)
  for row, line in shown {
    frame.put(0, row, tui.truncate(line.text, frame.columns), style_of(line.tone))
  }

  hidden = page.size - shown.size
  more = if hidden > 0 { " ({hidden.with_noun("more line", "more lines")} below)" } else { "" }
  frame.put(0, last_row, "q resumes everything and quits{more}", style_of(:faint))
  frame
}

test "a page that doesn't fit is cut, and says so" {
  page = [Line { text: "x".repeat(60) }, Line { text: "b" }, Line { text: "c" }]
  expect frame_of(page, (52, 2)).text().lines().map(line => line.trim())
    == ["{"x".repeat(51)}…", "q resumes everything and quits (2 more lines below)"]
  _ = frame_of(page, (each(0..3), each(0..3)))
}
