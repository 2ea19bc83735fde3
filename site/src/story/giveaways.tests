// The proof goes by which memory a line is marked with. This looks at the words themselves.
//
// Every word of a memory belongs to it alone, unless it's listed here. So a new line that borrows
// one fails the tests, until someone has judged that the word gives nothing away.
import ../rules/mittens { Row }
import ./lines { Line }

// These say nothing, however many of them there are.
const small_words = """
  a about again all am an and any are as at be because been being but by can could d did didn do
  doing don ever for from get go got had has have having he her here him his how i if in into is
  isn it its just know like ll m me my never no not of off oh on one only or our out re s see she
  so some t than that the their them then there they think this those to too until up us ve very
  was we were what when where which who why will with without would wouldn you your
  """

// Another line has these too. One gives nothing away, but several of one memory's do.
const shared_words = """
  admiral after along always ask ate away back before best big bit both button call came carried
  carrying cold come covered cries crossing cut dark darling day does door down every everyone
  face far feels felt first floors four frightened gone good great grip half hand hear heard held
  hold home hope hot house keep kept keys kind knit label last left let life little long look lot
  loud love made might mind minute more mother moves must name naturally needed new nice night
  nobody none now old once other outside over people pet put rank recorded rooms said same say
  should shout show side smell snapping snow someone something station stayed still stitches stop
  tell thing three through thumb till time took touch trusted twenty two under waited wall wanted
  warm watch way well went window winter word years
  """

// This is rough, but makes one word of "sled", "sleds" and "sledding".
fn stem(word: Str) -> Text {
  var bare =
    word.strip_suffix("ing") else word.strip_suffix("ed") else word.strip_suffix("s") else word
  if bare.size < 3 { return word }
  last = bare.size - 1
  if last > 2 and (bare[last] == 'e' or bare[last] == bare[last - 1]) {
    bare = bare.first_bytes(last)
  }

  bare
}

pub fn stems(text: Str) -> Set<Text> {
  letters = text.lower_ascii().bytes.map(c => if c is 'a'..='z' { c } else { u8(' ') }).utf8_lossy()
  Set.of(letters.words().list().map(word => stem(word)))
}

data Vocabulary { own: List<Text>, shared: List<Text> }

fn vocabulary_of(row: Row) -> Vocabulary {
  (small, shared) = (stems(small_words), stems(shared_words))
  written = "{row.memory} {Line.telling(row).words()} {Line.reply(row).words()}"
  words = stems(written).keys().filter(word => not small.has(word))
  Vocabulary {
    own: words.filter(word => not shared.has(word)),
    shared: words.filter(word => shared.has(word)),
  }
}

const vocabularies: List<Vocabulary> = Row.all.map(vocabulary_of)

// Those of the words that belong to this memory alone.
pub fn own_words_in(words: Set<Text>, row: Row) -> List<Text> {
  vocabularies[Int(row)].own.filter(word => words.has(word))
}

// A line gives a memory away by one of its own words, or by three that it shares. Two are enough
// from the mitten whose memory it is, unless that's telling another.
pub fn given_away_by(line: Line) -> List<Row> {
  words = stems(line.words())
  Row.all.filter(row => {
    too_many = if line.speaker() == row.owner and line is not :telling(_) { 2 } else { 3 }
    not own_words_in(words, row).is_empty()
      or vocabularies[Int(row)].shared.count(word => words.has(word)) >= too_many
  })
}

test "a memory is recognized without its key word" {
  (line, row) = each(
    (
      Line.remark(:fizz, "Top of Gasworks Hill, on the sled, with his brother on the back!"),
      Row.sledding,
    ),
    (Line.remark(:darn, "Didn't you have a sled?"), Row.sledding),
    (Line.remark(:eider, "Her mother was so cold."), Row.hospital),
    (Line.direction("It was ever so cold, her mother's hand."), Row.hospital),
  )
  expect given_away_by(line) == [row]
}

test "every memory has a word of its own, and is recognized when it's told" {
  for row in Row.all {
    expect not own_words_in(stems(Line.telling(row).words()), row).is_empty()
    expect given_away_by(:telling(row)) == [row]
  }
}
