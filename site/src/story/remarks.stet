// What's said about the night itself. None of it draws on a memory.
import ../rules/mittens { Mitten }
import ./lines { Line }

pub const opening: List<Line> = [
  :direction("The lights go off. At the far end of the corridor stands a figure, for scale."),
  :remark(:admiral, "Attention, the cloakroom. At seven we are to be cleared. Pairs will be kept."),
  :remark(:biscuit, "Oh, good! Who's a pair?"),
  :direction("Nobody is a pair."),
  :remark(:cashmere, "I couldn't possibly match any of you. I mean that as a measurement."),
  :remark(:darn, "Not as you are. There's a match in anybody, if you take enough off."),
  :remark(
    :fizz,
    "And you can hook your cuff on things and JUMP. I've been thinking about it all day.",
  ),
  :remark(:eider, "But the rows are where we keep them. The children."),
  :remark(:gosling, "Does it hurt?"),
  :remark(:darn, "No, pet. That's the worst of it. You won't miss a thing."),
]

pub type Occasion = crossed | gave_up | gave_up_red | scorched | grown_small | thrown_out

pub table remark(mitten: Mitten, occasion: Occasion) -> Str {
  :admiral  | :crossed     => "Line secured, crossing made. Casualties: none that I can name."
  :admiral  | :gave_up     => "I have been reduced in rank. I shall bear it."
  :admiral  | :gave_up_red => "I have struck my colors. Kindly look at something else."
  :admiral  | :scorched    => "Fire in the bows. Nothing of importance was stowed there, I'm sure."
  :admiral  | :grown_small => "A smaller vessel is easier to handle."
  :admiral  | :thrown_out  => "It has been a privilege. Mind the little one."
  :biscuit  | :crossed     => "I'm here! Ooh, someone's left a lot of nice wool lying about."
  :biscuit  | :gave_up     => "That tickled! What did?"
  :biscuit  | :gave_up_red => "That's funny. I feel like I should be waiting by a door."
  :biscuit  | :scorched    => "Can anyone smell toast?"
  :biscuit  | :grown_small => "I'm bite-size!"
  :biscuit  | :thrown_out  => "Oh, are we going out? I love going out."
  :cashmere | :crossed     => "So this is how other people get about."
  :cashmere | :gave_up     => "One should always take off one thing before leaving the house."
  :cashmere | :gave_up_red => "It never suited me. Why am I so cold just there?"
  :cashmere | :scorched    => "Dry flat, away from direct heat. It's the one thing I asked."
  :cashmere | :grown_small => "They're wearing them shorter this year."
  :cashmere | :thrown_out  => "Don't fuss. I was leaving anyway."
  :darn     | :crossed     => "There. I'm too old for that, and a bit younger than I was."
  :darn     | :gave_up     => "Find the end and pull steady. No sense making a meal of it."
  :darn     | :gave_up_red => "That one didn't want to come. Somebody meant it to last."
  :darn     | :scorched    => "Better me than one of you. I think that was the reason."
  :darn     | :grown_small => "Still enough here for an egg cozy."
  :darn     | :thrown_out  => "I've had good wear out of me. Don't look, pet."
  :eider    | :crossed     => "Sorry. Is this place anyone's?"
  :eider    | :gave_up     => "It's lighter. I didn't expect it to be lighter."
  :eider    | :gave_up_red => "You're all being very kind. Has something happened?"
  :eider    | :scorched    => "It was only warm, at first."
  :eider    | :grown_small => "I never did take up much room."
  :eider    | :thrown_out  => "It's all right. I was warm while it mattered."
  :fizz     | :crossed     => "DID YOU SEE THAT? Can I go back and do it again? Why not?"
  :fizz     | :gave_up     => "Less drag!"
  :fizz     | :gave_up_red => "Easy! Didn't feel a thing! Was it a good one? Don't tell me."
  :fizz     | :scorched    => "Hot hot hot hot HOT. Worth it! Was it?"
  :fizz     | :grown_small => "I'm basically just the fast part now."
  :fizz     | :thrown_out  => "How far down is it? Okay. Okay. Watch this."
  :gosling  | :crossed     => "I did a long."
  :gosling  | :gave_up     => "All gone."
  :gosling  | :gave_up_red => "Where's red gone? Is red having a nap?"
  :gosling  | :scorched    => "Hot. Not for touching."
  :gosling  | :grown_small => "I'm getting more little."
  :gosling  | :thrown_out  => "Up? Am I going up?"
}

// The two are in alphabetical order, and so are their lines. A mitten that's paired with itself
// has knitted the twin, who speaks second.
pub table vows(first: Mitten, second: Mitten) -> (Str, Str) {
  :admiral  | :biscuit  => ("You will be my first mate.", "I've never been anyone's first!")
  :admiral  | :cashmere => ("An alliance of two great houses.", "Of two small remnants, darling. But yes.")
  :admiral  | :darn     => ("Permission to come alongside.", "Oh, sit down, you old fool.")
  :admiral  | :eider    => ("I confess I have been rather afraid.", "I know. You did it very well.")
  :admiral  | :fizz     => ("You will remain at my side, at a walk.", "A FAST walk.")
  :admiral  | :gosling  => ("I am promoting you to Commodore.", "I'm a door.")
  :biscuit  | :cashmere => ("We're exactly the same!", "Yes. I'm finding it oddly bearable.")
  :biscuit  | :darn     => ("I should warn you, I'm a bit grubby.", "That's just what being loved looks like.")
  :biscuit  | :eider    => ("I talk quite a lot. Is that all right?", "Please don't stop.")
  :biscuit  | :fizz     => ("Do you know what two of us can do? We can CLAP.", "This is the best night of my life, as far as I know.")
  :biscuit  | :gosling  => ("Snap!", "Snap! Again!")
  :cashmere | :darn     => ("I shall tell people that you're vintage.", "And I'll tell them you're warm. We'll both be right.")
  :cashmere | :eider    => ("You needn't say anything.", "Nor need you, now.")
  :cashmere | :fizz     => ("I don't do mud, heights or shouting.", "Not YET.")
  :cashmere | :gosling  => ("I'm really no good with small ones. Come here.", "You're soft.")
  :darn     | :eider    => ("You can put it down now. I've got the other end.", "Oh. Thank you.")
  :darn     | :fizz     => ("You'll be the death of me.", "I'm the OPPOSITE of that!")
  :darn     | :gosling  => ("Tuck in, pet. You're with me.", "I'm with.")
  :eider    | :fizz     => ("I'm not very fast.", "That's okay. I'll go round you in circles.")
  :eider    | :gosling  => ("You can go to sleep. I'm good at staying up.", "Not tired. Not... ti...")
  :fizz     | :gosling  => ("You be left and I'll be right!", "I was left. I didn't like it.")
  :admiral  | _         => ("Name and previous service?", "Hank, sir. None, sir. Is it always this lovely?")
  :biscuit  | _         => ("I made a friend! I actually MADE one!", "I'm Hank. This is the first thing that's ever happened.")
  :cashmere | _         => ("Bespoke. Naturally.", "I'm Hank. I think I'm made of floor.")
  :darn     | _         => ("Waste not. Stand up straight, let's see you.", "I'm Hank. I'm all crinkled, as if I'd been something.")
  :eider    | _         => ("Is there anything in it? In the yarn?", "No. Only room. I'm Hank.")
  :fizz     | _         => ("Want to go really fast?", "I'm Hank. I don't know. Yes.")
  :gosling  | _         => ("I'm the big one now.", "I'm Hank. Will you show me how it's done?")
}
