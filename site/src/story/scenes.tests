import ../rules/diary { Diary, make_choice }
import ../rules/mittens { Row }
import ../rules/solutions { solution }
import ../rules/week { Day }
import ./giveaways { given_away_by }

fn every_line() -> List<Line> {
  all_saved = Night(:monday).after(solution(:monday)) else panic("the solution was refused")
  var all = remarks.opening + morning(Night(:monday)) + morning(all_saved)
  for row in Row.all {
    all += [:telling(row), :reply(row), :gap(row), :rubbed_out(row)]
  }

  for i, mitten in Mitten.all {
    all += Occasion.all.map(occasion => remark(mitten, occasion)) + knitting(mitten)
    for other in Mitten.all[i + 1..] { all += pairing(mitten, other) }
  }

  var night = Night(:monday)
  while night.choose(:wait) { all += hours.small_talk(night) }

  all
}

fn plain_words(text: Str) -> Text {
  var plain = " {text.lower_ascii()} "
  for mark in [".", ",", "!", "?", "'"] { plain = plain.replace(mark, " ") }

  plain
}

// The proof goes by which memory a line is marked with. This looks at the words themselves.
test "no line names a memory that it isn't marked as recalling" {
  for line in every_line() {
    words = plain_words(line.words())
    for row in Row.all.filter(it => lines.recalled_by(line) != it) {
      expect not words.contains(" {row.name.replace("_", " ")} ")
    }
  }
}

test "no line borrows the words of a memory that it isn't marked as recalling" {
  for line in every_line() {
    unmarked = given_away_by(line).filter(row => lines.recalled_by(line) != row)
    expect unmarked.map(row => "{row.name}: {line.words()}") == []
  }
}

const story_files = embed "../story/"

// This reads the source, since play might never reach a line that's said only now and then.
test "every sentence in the story's files is among the lines that are searched" {
  searched = Set.of(every_line().map(line => line.words()))
  var written = Set<Text>()
  for (_, source) in story_files.filter(file => file.0.ends_with(".stet")) {
    for code in source.utf8_lossy().lines().filter(it => not it.starts_with("test ")) {
      pieces = code.split('"').list()
      for i in 1..pieces.size by 2 { written.add(pieces[i]) }
    }
  }

  expect written.keys().filter(sentence => not searched.has(sentence)) == []
  expect written.size == searched.size
}

test "whatever is chosen, every line that's said is among those that are searched" (
  day: Day,
  choices: List<Choice>,
) {
  var diary = Diary()
  diary.turn_to(day)

  // Most generated choices are refused, so the solution's follow them to fill the night.
  for choice in choices.filter(it => it != :end_night) + solution(day) + [:end_night] {
    make_choice(edit diary, choice)
  }

  searched = every_line()
  said = conversation(diary.turns(), diary.night().wool).flat_map(scene => scene.lines)
  expect said.filter(line => not searched.has(line)) == []
}

test "whatever is chosen, the words of an unravelled memory are nowhere" (
  day: Day,
  choices: List<Choice>,
) {
  var diary = Diary()
  diary.turn_to(day)
  for choice in choices.filter(it => it != :end_night) + [:end_night] {
    make_choice(edit diary, choice)
  }

  wool = diary.night().wool
  said = conversation(diary.turns(), wool).flat_map(scene => scene.lines.map(line => line.words()))
  for row in wool.rows(:on_floor) + wool.rows(:in_twin) {
    expect not said.has(Line.telling(row).words())
  }
}

test "a pair says the same, whichever of them is named first" {
  night = Night(:monday)
  turn = Turn {
    before: night,
    choice: each(Choice.pair(:fizz, :darn), Choice.pair(:darn, :fizz)),
    after: night,
  }

  expect lines_after(turn).first() == Line.remark(:darn, "You'll be the death of me.")
}
