// The things that can be said, and the rule that nobody recalls an unravelled memory.
import ../rules/mittens { Mitten, Row }
import ../rules/wool { Wool }
import ./gaps
import ./memories

pub type Line =
  | telling(Row)
  | reply(Row)
  | gap(Row)
  // This is where a memory was told that has since been unravelled.
  | rubbed_out(Row)
  | remark(Mitten, Text)
  | twin_remark(Text)
  | direction(Text)

pub table recalled_by(line: Line) -> Row? {
  :telling(row) => row
  :reply(row)   => row
  else          => none
}

// A mitten's turn in a conversation, which goes on whether or not the memory is still there.
pub fn turn_to_speak(row: Row, wool: Wool) -> List<Line> {
  claim result.has(:telling(row)) == wool.remembers(row)
  claim wool.remembers(row) or result == [Line.gap(row)]

  if not wool.remembers(row) { return [:gap(row)] }
  if memories.reply(row) is none { [:telling(row)] } else { [:telling(row), :reply(row)] }
}

pub fn Line.is_forgotten(self, wool: Wool) -> Bool {
  recalled_by(self) is some(row) and not wool.remembers(row)
}

// What's left of something said earlier. A forgotten memory takes its reply with it.
pub fn as_remembered(said: [Line], wool: Wool) -> List<Line> {
  claim every line in result { not line.is_forgotten(wool) }
  claim every line in said { line.is_forgotten(wool) or result.has(line) }

  var left = List<Line>()
  for line in said {
    if not line.is_forgotten(wool) {
      left.push(line)
    } else if line is :telling(row) {
      left.push(:rubbed_out(row))
    }
  }

  left
}

pub fn Line.speaker(self) -> Mitten? {
  match self {
    :telling(row) | :gap(row) | :rubbed_out(row) => row.owner
    :reply(row) => (try memories.reply(row)).0
    :remark(mitten, _) => mitten
    :twin_remark(_) | :direction(_) => none
  }
}

pub fn Line.words(self) -> Text {
  match self {
    :telling(row) => memories.telling(row)
    :reply(row) => if memories.reply(row) is some((_, words)) { words } else { "" }
    :gap(row) => gaps.gap(row)
    :rubbed_out(_) => ""
    :remark(_, words) | :twin_remark(words) | :direction(words) => words
  }
}
