// Reads a printed report as a person would, with none of the program's own reckoning.

// A line of a timeline.
pub data Line { time: Int, crawler: Text, deed: Deed }

pub type Deed = takeover(wait: Int) | request(Request)

pub data Request { path: Text, status: Text, delay: Int, notes: List<Text> }

pub fn Request.is_lost(self) -> Bool { @notes.has("answer lost") }

// Reads a time such as 1.500s.
pub fn read_millis(text: Str) -> Int {
  text.trim_suffix("s").replace(".", "").to_int() else panic("it's a time")
}

// Returns each site's lines.
pub fn read_timelines(report: Str) -> List<List<Line>> {
  report.split_text("\n\n")
    .filter(part => part.starts_with("Timeline of "))
    .map(part => part.lines()[1..].map(read_line))
}

fn read_line(text: Str) -> Line {
  parts = text.split_text(" (").list()
  words = parts[0].words().filter(word => not word.starts_with("+"))
  deed: Deed = match words[2..] {
    ["takes", .., "wait", wait] => :takeover(read_millis(wait))
    ["takes", ..] => :takeover(0)
    ["GET", path, status, ..] => :request(Request {
      path,
      status,
      delay: if status == "429" { read_millis(words[7]) } else { 0 },
      notes: parts[1..].map(note => copy note.trim_suffix(")")),
    })
    else => panic("a line is a takeover or a request")
  }

  Line { time: read_millis(words[0]), crawler: words[1], deed }
}
