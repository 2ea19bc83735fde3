// How the page describes a choice and its cost.
import ../rules/mittens { Mitten, Row, twin_name }
import ../rules/night { Choice, Cost, Night }

pub fn describe(choice: Choice) -> Text {
  match choice {
    :cross(mitten, to) => "{mitten.title} crosses to {to.title}"
    :give_up(mitten, color) => "{mitten.title} gives up the {color.name} stripe"
    :pair(first, second) => "{first.title} and {second.title} become a pair"
    :knit_twin(mitten) => "{mitten.title} knits a twin"
    :wait => "Everyone waits"
    :end_night => "The caretaker clears the room"
  }
}

pub table confirmation(choice: Choice) -> Str {
  :cross(_, _) or :give_up(_, _) => "Unravel"
  :pair(_, _)                    => "Pair them"
  :knit_twin(_)                  => "Knit"
  :wait                          => "Let the hour pass"
  :end_night                     => "Let morning come"
}

pub fn price(cost: Cost) -> Text {
  time = if cost.hours == 0 { "no time" } else { cost.hours.with_noun("hour", "hours") }
  rows = if cost.rows.is_empty() { "no rows" } else { cost.rows.size.with_noun("row", "rows") }
  "Costs {time} and {rows}"
}

pub fn listed(items: [Text]) -> Text {
  if items.size < 2 { return items.join("") }
  "{items[..items.size - 1].join(", ")} and {items[items.size - 1]}"
}

pub fn names(strays: [Mitten]) -> Text { listed(strays.map(mitten => "{mitten.title}")) }

// A memory's name may have a comma of its own.
pub fn quoted(rows: [Row]) -> Text { listed(rows.map(row => "“{row.memory}”")) }

pub fn whereabouts(night: Night, mitten: Mitten) -> Text {
  match night.company_of(mitten) {
    :paired(other) => "with {other.title}"
    :twinned => "with {twin_name}"
    :single if night.is_over => "thrown out"
    :single => "at {night.place_of(mitten).title}"
  }
}

expect names([:fizz]) == "Fizz"
expect names([:darn, :eider, :fizz]) == "Darn, Eider and Fizz"
