// The night's conversation: one scene at dusk, and one after each choice.
import ../rules/diary { Turn }
import ../rules/mittens { Mitten }
import ../rules/night { Choice, Night }
import ../rules/wool { Wool }
import ./hours
import ./lines { Line }
import ./memories
import ./remarks { Occasion }

pub data Scene { hour: Int, choice: Choice?, lines: List<Line> }

// The whole conversation, as it stands with the wool that's left now.
pub fn conversation(turns: [Turn], wool: Wool) -> List<Scene> {
  claim every scene in result {
    every line in scene.lines {
      if line is :telling(row) | :reply(row) { wool.remembers(row) }
    }
  }

  // Nor does it keep that rule by silence: whatever was said, and isn't forgotten, is still there.
  claim result.size == turns.size + 1
  claim every i in 0..result.size {
    every line in as_spoken(turns)[i].lines { line.is_forgotten(wool) or result[i].lines.has(line) }
  }

  // No scene fetches a memory's words, to put in a line that isn't marked with it.
  claim never uses memories.telling
  claim never uses memories.reply except [lines.turn_to_speak]

  as_spoken(turns).map(scene => Scene { ..scene, lines: lines.as_remembered(scene.lines, wool) })
}

fn as_spoken(turns: [Turn]) -> List<Scene> {
  var scenes: List<Scene> = [Scene { hour: 0, choice: none, lines: remarks.opening }]
  for turn in turns {
    // A mitten that does the same thing twice doesn't make the same remark twice.
    fresh = lines_after(turn).filter(line => not scenes.any(scene => scene.lines.has(line)))
    scenes.push(Scene { hour: turn.after.hour, choice: turn.choice, lines: fresh })
  }

  scenes
}

fn lines_after(turn: Turn) -> List<Line> {
  match turn.choice {
    :cross(mitten, _) | :give_up(mitten, _) =>
      [remark(mitten, occasion_of(turn, mitten))] + hours.small_talk(turn.after)
    :wait => hours.small_talk(turn.after)
    :pair(first, second) => if Int(first) < Int(second) {
      pairing(first, second)
    } else {
      pairing(second, first)
    }
    :knit_twin(mitten) => knitting(mitten)
    :end_night => morning(turn.after)
  }
}

fn remark(mitten: Mitten, occasion: Occasion) -> Line {
  :remark(mitten, remarks.remark(mitten, occasion))
}

fn occasion_of(turn: Turn, mitten: Mitten) -> Occasion {
  match turn.choice {
    :cross(_, to) if turn.before.would_scorch(mitten, to) => :scorched
    :give_up(_, :red) => :gave_up_red
    _ if turn.after.wool.rows_of(mitten).size <= 4 => :grown_small
    :cross(_, _) => :crossed
    else => :gave_up
  }
}

fn pairing(first: Mitten, second: Mitten) -> List<Line> {
  (vow, answer) = remarks.vows(first, second)
  [:remark(first, vow), :remark(second, answer)]
}

fn knitting(mitten: Mitten) -> List<Line> {
  (vow, answer) = remarks.vows(mitten, mitten)
  [
    :direction("The needles click. From all over the floor, the yarn creeps toward the basket."),
    :remark(mitten, vow),
    :twin_remark(answer),
  ]
}

fn morning(night: Night) -> List<Line> {
  var said: List<Line> = [:direction("The lights come on. The caretaker counts in twos.")]
  said += night.singles().map(mitten => remark(mitten, :thrown_out))
  names = hours.childrens_names.filter(row => not night.is_single(row.owner))
  if names.is_empty() { return said + [:direction("The cloakroom is very tidy.")] }

  said.push(:direction("Each pair gets a luggage label, with a line to say whose they are."))
  said += names.flat_map(row => lines.turn_to_speak(row, night.wool))
  said + [
    :direction(
      "At half past eight there are feet in the corridor. The mittens are much too short, and the children know them anyway."
    ),
  ]
}
