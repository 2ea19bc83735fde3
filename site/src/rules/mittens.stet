// The seven strays, and the rows that they were knitted with.
import json { Json }

pub table Mitten | title: Str {
  admiral        | "Admiral"
  biscuit        | "Biscuit"
  cashmere       | "Cashmere"
  darn           | "Darn"
  eider          | "Eider"
  fizz           | "Fizz"
  gosling        | "Gosling"
}

// The eighth mitten is named for what it's made of.
pub const twin_name = "Hank"

pub type Color = red | yellow | green | navy | pink | sky

pub Mitten is Json
pub Color is Json

pub const rows_each = 8

// Each row holds one memory. A mitten's rows run from its fingertip, which holds its child's name,
// down to its cuff. No mitten has two stripes of one color, so a color is enough to name a stripe.
pub table Row  | owner: Mitten | color: Color | memory: Str {
  tobias       | :admiral      | :sky         | "The name Tobias"
  convoy       | :admiral      | :sky         | "Steering Grandpa home"
  ferry        | :admiral      | :yellow      | "Being knitted on a ferry"
  power_cut    | :admiral      | :yellow      | "The power cut"
  battle       | :admiral      | :red         | "The Battle of the Bike Shed"
  swan         | :admiral      | :green       | "The swan"
  puddle       | :admiral      | :green       | "Sailing the puddle"
  string       | :admiral      | :pink        | "The string snapping"

  mo           | :biscuit      | :yellow      | "The name Mo"
  baby         | :biscuit      | :yellow      | "The new baby's grip"
  sandwich     | :biscuit      | :sky         | "Half a jam sandwich"
  first_try    | :biscuit      | :sky         | "Dad learning to knit"
  pickle       | :biscuit      | :red         | "Old Pickle the dog"
  party        | :biscuit      | :navy        | "The party nobody came to"
  cement       | :biscuit      | :navy        | "The wet cement"
  goalpost     | :biscuit      | :green       | "Being a goalpost"

  ottilie      | :cashmere     | :pink        | "The name Ottilie"
  tissue       | :cashmere     | :yellow      | "The tissue paper"
  door_keys    | :cashmere     | :yellow      | "Two front door keys"
  station      | :cashmere     | :red         | "Sundays at the station"
  chestnut     | :cashmere     | :green       | "One hot chestnut"
  worm         | :cashmere     | :green       | "Rescuing the worms"
  rude_word    | :cashmere     | :navy        | "The word on the windshield"
  on_purpose   | :cashmere     | :navy        | "Being left on purpose"

  ruth         | :darn         | :pink        | "The name Ruth"
  cardigan     | :darn         | :yellow      | "Having been a cardigan"
  first_days   | :darn         | :yellow      | "Four first days of school"
  big_winter   | :darn         | :sky         | "The big winter"
  tooth        | :darn         | :sky         | "Carrying the tooth home"
  last_mend    | :darn         | :red         | "Nan's last mending"
  blackberries | :darn         | :green       | "The blackberries"
  greenhouse   | :darn         | :green       | "Who broke the greenhouse"

  ines         | :eider        | :sky         | "The name Ines"
  waiting_room | :eider        | :sky         | "Growing in waiting rooms"
  pillow       | :eider        | :pink        | "Nights under the pillow"
  hospital     | :eider        | :red         | "The hand at the hospital"
  good_news    | :eider        | :navy        | "The good news"
  snowflake    | :eider        | :navy        | "One snowflake, carried"
  cocoa        | :eider        | :green       | "Cocoa from the machine"
  bracelet     | :eider        | :green       | "The plastic bracelet"

  kofi         | :fizz         | :yellow      | "The name Kofi"
  fireworks    | :fizz         | :yellow      | "The fireworks"
  sledding     | :fizz         | :red         | "The sledding day"
  high_wall    | :fizz         | :navy        | "Stuck on the high wall"
  meteorite    | :fizz         | :navy        | "The meteorite"
  pigeon       | :fizz         | :green       | "The pigeon's heartbeat"
  elevator     | :fizz         | :green       | "Every elevator button"
  ceiling      | :fizz         | :pink        | "Touching the ceiling"

  bea          | :gosling      | :sky         | "The name Bea"
  swing        | :gosling      | :sky         | "One, two, three, swing"
  moon         | :gosling      | :pink        | "The moon following"
  first_snow   | :gosling      | :yellow      | "The very first snow"
  banana       | :gosling      | :yellow      | "The banana"
  ducks        | :gosling      | :red         | "Feeding the ducks"
  stone        | :gosling      | :navy        | "The good stone"
  waving       | :gosling      | :navy        | "Waving bye-bye"
}

pub Row is Json

// Whether some rows run from fingertip to cuff, with none of them repeated.
pub spec fn is_in_order(rows: [Row]) -> Bool {
  every later in 0..rows.size {
    every earlier in 0..later { Int(rows[earlier]) < Int(rows[later]) }
  }
}

// The colors of a mitten's rows, from fingertip to cuff. Two mittens match when these are equal.
pub fn pattern_of(rows: [Row]) -> List<Color> {
  claim result.size == rows.size and every i in 0..rows.size { result[i] == rows[i].color }

  rows.map(row => row.color)
}
