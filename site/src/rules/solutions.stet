// Spoilers: one way to save all seven on each night, with as many memories as can be kept.
import ./night { Choice, Night }
import ./week { Day }

pub table solution(day: Day) -> List<Choice> {
  :monday    => [:give_up(:admiral, :red), :cross(:admiral, :stool), :cross(:admiral, :basket), :give_up(:biscuit, :sky), :cross(:fizz, :sill), :pair(:biscuit, :fizz), :cross(:cashmere, :pegs), :cross(:cashmere, :bench), :give_up(:darn, :sky), :pair(:cashmere, :darn), :cross(:eider, :stool), :give_up(:gosling, :yellow), :pair(:eider, :gosling), :knit_twin(:admiral)]
  :tuesday   => [:give_up(:gosling, :red), :cross(:gosling, :basket), :give_up(:admiral, :sky), :cross(:admiral, :cubbies), :give_up(:fizz, :navy), :give_up(:biscuit, :yellow), :give_up(:eider, :pink), :cross(:eider, :boots), :pair(:biscuit, :eider), :give_up(:darn, :sky), :cross(:fizz, :cubbies), :pair(:admiral, :fizz), :cross(:cashmere, :sill), :cross(:cashmere, :bench), :pair(:cashmere, :darn), :knit_twin(:gosling)]
  :wednesday => [:give_up(:eider, :red), :cross(:eider, :basket), :give_up(:admiral, :yellow), :cross(:admiral, :trunk), :give_up(:darn, :yellow), :give_up(:darn, :pink), :pair(:admiral, :darn), :give_up(:biscuit, :sky), :cross(:fizz, :pegs), :pair(:biscuit, :fizz), :give_up(:cashmere, :green), :cross(:cashmere, :pegs), :give_up(:gosling, :sky), :cross(:gosling, :pegs), :pair(:cashmere, :gosling), :knit_twin(:eider)]
  :thursday  => [:give_up(:biscuit, :navy), :cross(:darn, :cubbies), :pair(:biscuit, :darn), :give_up(:cashmere, :red), :cross(:cashmere, :basket), :give_up(:admiral, :yellow), :cross(:admiral, :pegs), :give_up(:eider, :navy), :give_up(:eider, :pink), :pair(:admiral, :eider), :cross(:fizz, :stool), :cross(:fizz, :trunk), :give_up(:gosling, :sky), :give_up(:gosling, :pink), :pair(:fizz, :gosling), :knit_twin(:cashmere)]
  :friday    => [:cross(:darn, :basket), :cross(:admiral, :sill), :give_up(:gosling, :pink), :cross(:gosling, :sill), :pair(:admiral, :gosling), :give_up(:biscuit, :sky), :cross(:biscuit, :boots), :give_up(:cashmere, :green), :give_up(:cashmere, :pink), :pair(:biscuit, :cashmere), :give_up(:eider, :sky), :give_up(:eider, :pink), :give_up(:fizz, :yellow), :cross(:fizz, :cubbies), :pair(:eider, :fizz), :knit_twin(:darn)]
}

fn ending(day: Day) -> Night? { Night(day).after(solution(day) + [:end_night]) }

pub fn most_memories(day: Day) -> Int {
  ending(day)?.memories_saved() else panic("the solution was refused")
}

fn ends_with_all_saved(day: Day) -> Bool {
  ending(day) is some(morning) and morning.is_over and morning.singles().is_empty()
}

// The build works this out, by playing each solution through the rules that the player has.
const is_every_night_winnable: Bool = Day.all.all(ends_with_all_saved)

pub proof fn every_night_can_end_with_all_saved() { claim is_every_night_winnable }
