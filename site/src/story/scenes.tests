import ../rules/diary { Diary }
import ../rules/mittens { Row }
import ../rules/week { Day }

fn every_line() -> List<Line> {
  var all = remarks.opening + morning(Night(:monday))
  for row in Row.all { all += [:telling(row), :reply(row), :gap(row)] }
  for i, mitten in Mitten.all {
    all += Occasion.all.map(occasion => remark(mitten, occasion)) + knitting(mitten)
    for other in Mitten.all[i + 1..] { all += pairing(mitten, other) }
  }

  var night = Night(:monday)
  while night.choose(:wait) { all += hours.small_talk(night) }

  all
}

fn plain_words(text: Str) -> Text {
  var plain = " {text.lower_ascii()} "
  for mark in [".", ",", "!", "?", "'"] { plain = plain.replace(mark, " ") }

  plain
}

// The proof goes by which memory a line is marked with. This looks at the words themselves.
test "no line names a memory that it isn't marked as recalling" {
  for line in every_line() {
    words = plain_words(line.words())
    for row in Row.all.filter(it => lines.recalled_by(line) != it) {
      expect not words.contains(" {row.name.replace("_", " ")} ")
    }
  }
}

test "whatever is chosen, the words of an unravelled memory are nowhere" (
  day: Day,
  choices: List<Choice>,
) {
  var diary = Diary()
  diary.turn_to(day)
  for choice in choices.filter(it => it != :end_night) + [:end_night] {
    diary.choose(choice, diary.night())
  }

  wool = diary.night().wool
  said = conversation(diary.turns(), wool).flat_map(scene => scene.lines.map(line => line.words()))
  for row in wool.rows(:on_floor) + wool.rows(:in_twin) {
    expect not said.has(Line.telling(row).words())
  }
}

test "a pair says the same, whichever of them is named first" {
  night = Night(:monday)
  turn = Turn {
    before: night,
    choice: each(Choice.pair(:fizz, :darn), Choice.pair(:darn, :fizz)),
    after: night,
  }

  expect lines_after(turn).first() == Line.remark(:darn, "You'll be the death of me.")
}
