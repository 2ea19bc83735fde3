// What the mittens talk about as each hour strikes.
import ../rules/mittens { Mitten, Row }
import ../rules/night { Night }
import ./lines { Line, turn_to_speak }

data Topic { asker: Mitten, question: Text, answers: List<Row> }

const topics: List<Topic> = [
  Topic {
    asker: :darn,
    question: "Well, we've got all night. How did everyone come to be here?",
    answers: [:goalpost, :ceiling, :string, :waving, :on_purpose],
  },
  Topic {
    asker: :fizz,
    question: "Worst thing you ever did. Go. It doesn't count after lights out.",
    answers: [:puddle, :rude_word, :cement, :elevator, :greenhouse],
  },
  Topic {
    asker: :admiral,
    question: "Morale is low. We shall discuss rations.",
    answers: [:sandwich, :blackberries, :banana, :chestnut, :cocoa],
  },
  Topic {
    asker: :eider,
    question: "Something's scratching in the wall. Does anyone know about animals?",
    answers: [:swan, :ducks, :worm, :pigeon, :pickle],
  },
  Topic {
    asker: :gosling,
    question: "Where do mittens come from?",
    answers: [:ferry, :tissue, :first_try, :waiting_room, :cardigan],
  },
  Topic {
    asker: :biscuit,
    question: "It's ever so dark. Does anyone know anything nice about the dark?",
    answers: [:fireworks, :power_cut, :pillow, :moon],
  },
  Topic {
    asker: :cashmere,
    question: "Look at the window. It's snowing, and none of us is in it.",
    answers: [:first_snow, :battle, :big_winter, :sledding, :snowflake],
  },
  Topic {
    asker: :admiral,
    question: "A delicate matter. We have all, I think, been used as a handkerchief.",
    answers: [:high_wall, :party, :station, :last_mend, :good_news],
  },
  Topic {
    asker: :fizz,
    question: "Can I ask a slow question? What's it like, holding somebody's hand?",
    answers: [:swing, :baby, :first_days, :convoy, :hospital],
  },
  Topic {
    asker: :biscuit,
    question: "What's the best thing you were ever given to hold?",
    answers: [:meteorite, :tooth, :stone, :door_keys, :bracelet],
  },
]

table figure_at(hour: Int) -> Str {
  1    => "The figure is a little way along the corridor. Perhaps it always was."
  2    => "The figure is only there to show how big things are."
  3    => "Nobody saw the figure move. It is glued down."
  4    => "The figure has no face, so it can't be looking."
  5    => "The figure is halfway along the wall."
  6    => "The wall has been cut away for clarity. The figure can see over it."
  7    => "The figure is not to scale, somehow, any more."
  8    => "The figure has reached the corner."
  9    => "The figure is at the door. The model has no door."
  10   => "The figure is in the room."
  11   => "The figure is one step from the bin."
  else => "The figure stands over the bin. Somewhere, there are keys."
}

const at_six: List<Line> = [
  :remark(:gosling, "Is the tall one a pair?"),
  :remark(:eider, "No. There's only ever been the one."),
  :remark(:biscuit, "Oh, the poor thing. And at seven, too."),
]

const at_seven: List<Line> = [
  :remark(:admiral, "Anyone who matches, take hold now. The rest of you, stand up straight."),
]

// Each night begins at a different topic, so that different memories are gone by their turn.
pub fn small_talk(night: Night) -> List<Line> {
  figure: List<Line> = [:direction(figure_at(night.hour))]
  if night.hours_left() == 0 { return figure + at_seven }
  if night.hours_left() == 1 { return figure + at_six }

  topic = topics[(night.hour - 1 + 4 * Int(night.day)).floor_mod(topics.size)]
  answers = topic.answers.flat_map(row => turn_to_speak(row, night.wool))
  figure + [:remark(topic.asker, topic.question)] + answers
}

// These are kept for the morning.
pub const childrens_names: List<Row> = [:tobias, :mo, :ottilie, :ruth, :ines, :kofi, :bea]

test "every memory comes up once in a night" {
  spoken = topics.flat_map(topic => topic.answers) + childrens_names
  expect spoken.sorted_by(row => Int(row)) == Row.all
}
