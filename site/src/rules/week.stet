// Each night of the school week leaves the same seven mittens in different places.
import json { Json }
import ./room { Place }

// A night runs from seven in the evening, which is hour 0, to seven in the morning.
pub const last_hour = 12

pub type Hour = Int where 0 <= it <= last_hour

// The radiator is hot until the hour that it cools at.
pub table Day | title: Str  | cools_at: Hour {
  monday      | "Monday"    | 6
  tuesday     | "Tuesday"   | 8
  wednesday   | "Wednesday" | 7
  thursday    | "Thursday"  | 9
  friday      | "Friday"    | 8
}

pub Day is Json

// Where the mittens were left, from Admiral to Gosling.
pub table starting_places(day: Day) -> [Place; 7] {
  :monday    => [:trunk, :sill, :boots, :bench, :cubbies, :pegs, :stool]
  :tuesday   => [:trunk, :boots, :cubbies, :bench, :pegs, :sill, :stool]
  :wednesday => [:cubbies, :pegs, :bench, :trunk, :stool, :sill, :boots]
  :thursday  => [:boots, :cubbies, :stool, :sill, :pegs, :bench, :trunk]
  :friday    => [:stool, :bench, :boots, :trunk, :cubbies, :sill, :pegs]
}

pub fn clock_time(hour: Int) -> Text {
  match hour {
    0..=4 => "{hour + 7} pm"
    5 => "midnight"
    else => "{hour - 5} am"
  }
}

expect [0, 4, 5, 6, 12].map(clock_time) == ["7 pm", "11 pm", "midnight", "1 am", "7 am"]
