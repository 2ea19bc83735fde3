// Each memory in its mitten's own words, and what someone else says to it.
//
// A memory may be mentioned only in its own entries here. Every other line in the story has to
// make sense, and give nothing away, whatever has been forgotten.
import ../rules/mittens { Mitten, Row }

pub table telling(row: Row) -> Str {
  :tobias       => "Tobias. I have the honor to be Tobias's."
  :convoy       => "His grandfather forgot the way home. We took his hand and said we were lost too, and steered."
  :ferry        => "I was cast on aboard a ferry, in a gale, and cast off within sight of land. Hence the rank."
  :power_cut    => "In the power cut I was a puppet by flashlight. Four hours. Nobody was frightened on my watch."
  :battle       => "The Battle of the Bike Shed. Eleven snowballs, and he saved the last for a boy who had none."
  :swan         => "I once engaged a swan. It is recorded as a draw."
  :puddle       => "He sailed me across a puddle in a lunchbox, against orders. I went down with it, naturally."
  :string       => "We were on a string, through both sleeves. I felt it go slack, and I knew."

  :mo           => "Mo! Mo Mo Mo. It's the best one because you can say it with your mouth full."
  :baby         => "The new baby got hold of my thumb and wouldn't let go. We stood there twenty minutes, in our coat."
  :sandwich     => "He kept half a jam sandwich in me, for later. I've never felt so trusted."
  :first_try    => "His dad learned off a video. I took nine goes. I know some words I'm not allowed to say."
  :pickle       => "Pickle was too old to fetch, so he just carried me about. All his last winter. Ever so gently."
  :party        => "Nobody came to his party. I did the wiping. Then we had twelve people's cake."
  :cement       => "There's a print of me in the cement outside the bakery. That's forever, that is."
  :goalpost     => "I was a goalpost! Then the bell went. I stayed, in case it was only half time."

  :ottilie      => "Ottilie. Two t's. She'll have been awake all night, you know. She does fret."
  :tissue       => "I came in tissue paper. The label said ten percent cashmere, and I have always led with that ten."
  :door_keys    => "Two front door keys. She holds them both at once, so that neither house feels left out."
  :station      => "Sundays, at the station, between one parent and the other. She never cries until the tunnel."
  :chestnut     => "A hot chestnut, outside the ballet. She never ate it. She only wanted me to be warm for once."
  :worm         => "After rain she moves every worm off the path. Using me. I have asked myself why I don't mind."
  :rude_word    => "We wrote BUM in the frost on the principal's windshield. In a beautiful italic."
  :on_purpose   => "I was left on purpose. She thinks that if she loses things, both of them will come in to look."

  :ruth         => "Ruth. She's never had a new thing in her life, and she calls me her best one."
  :cardigan     => "I was a cardigan first. So I've been unravelled before, and I can tell you there's something after."
  :first_days   => "Four sisters, four first days of school. The same grip every time, and the same letting go."
  :big_winter   => "The big winter, it came up to the letterbox. We dug out the whole street and were paid in soup."
  :tooth        => "A tooth, once. A mile and a half in a closed fist. I've never been so careful."
  :last_mend    => "This thumb was the last thing Nan mended. It's crooked. The little one holds it to her face."
  :blackberries => "Blackberries, along the canal. One for the bowl and two for the child. It never washed out."
  :greenhouse   => "I know who broke the greenhouse. Six years I've let them blame the wind."

  :ines         => "Ines. I only ever say it quietly. It's still there."
  :waiting_room => "Her mother made me in waiting rooms, a few stitches at a time. You can see where her name was called."
  :pillow       => "She keeps me under the pillow, and puts her hand in when she wakes. So I like the dark."
  :hospital     => "At the hospital, her mother's hand was so cold. She took me off and put me on it. I covered three fingers."
  :good_news    => "The phone rang, and everybody cried, and it took me ages to understand that it was good news."
  :snowflake    => "We caught one snowflake and ran it up five floors, to show someone. She said she could see where it had been."
  :cocoa        => "Cocoa from a machine. Button fourteen. It's too hot to hold without me."
  :bracelet     => "A plastic bracelet, snipped through. You only get to keep it if the person comes home."

  :kofi         => "KOFI! That's how you say it. You have to shout, he's usually far away."
  :fireworks    => "Fireworks! I was over his ear and he kept lifting me off to hear how loud it was."
  :sledding     => "The sledding day! Top of Gasworks Hill, his brother on the back, and we left the GROUND. I don't think I ever came down."
  :high_wall    => "He got stuck on the high wall and cried into me till he was done. Then he told everyone he liked it up there."
  :meteorite    => "We found a meteorite! In the parking lot! There were loads!"
  :pigeon       => "We held a pigeon that had hit the window. Its heart went faster than me. We kept still. US."
  :elevator     => "Every button in the elevator. Nineteen floors. One swipe."
  :ceiling      => "He threw me to see if I could touch the ceiling, and I COULD, and when I got back he'd gone."

  :bea          => "Bea. I'm Bea's. Bea's mine."
  :swing        => "Big hand this side. Big hand that side. One, two, three, SWING."
  :moon         => "The moon came home with us. All the way. It waited outside."
  :first_snow   => "The first snow, it was all white, and she said, who did that?"
  :banana       => "I had banana. I had it on the inside."
  :ducks        => "We gave the ducks bread, and one ate me a bit, and she laughed till she sat down."
  :stone        => "We have a stone. It's the good one."
  :waving       => "We were waving bye-bye and I came off. I'm still doing it."
}

pub table reply(row: Row) -> (Mitten, Str)? {
  :convoy     => (:darn, "That's proper navigation, that is.")
  :ferry      => (:cashmere, "It's a twenty minute crossing, Admiral.")
  :swan       => (:darn, "By whom?")
  :power_cut  => (:gosling, "Do the voice. Do the voice now.")
  :sandwich   => (:cashmere, "We had all been wondering.")
  :party      => (:fizz, "I'd have come. I'd have come EARLY.")
  :pickle     => (:eider, "You still smell of him a little. It's nice.")
  :goalpost   => (:admiral, "You held your post. No one can ask more.")
  :tissue     => (:biscuit, "What's the other ninety? Is it the same as me?")
  :station    => (:darn, "It's a good long tunnel, I hope.")
  :rude_word  => (:fizz, "That was YOU?")
  :on_purpose => (:eider, "They might.")
  :cardigan   => (:gosling, "Was I a cardigan?")
  :big_winter => (:biscuit, "What kind of soup?")
  :greenhouse => (:admiral, "I did not hear that, madam.")
  :hospital   => (:cashmere, "Three is a great many, darling.")
  :snowflake  => (:admiral, "Delivered, then. I should call that delivered.")
  :bracelet   => (:biscuit, "Oh, good. Oh, I'm so glad you've got it.")
  :cocoa      => (:darn, "It's something, to be needed by the cup.")
  :sledding   => (:darn, "No, love. I don't think you did.")
  :meteorite  => (:cashmere, "That is gravel, darling. But do keep it.")
  :fireworks  => (:eider, "I heard those, from a long way off. I didn't know it was you.")
  :moon       => (:eider, "It's outside now, look. It must have come for you.")
  :stone      => (:admiral, "I have heard it very well spoken of.")
  :waving     => (:darn, "You can stop now, pet.")
  else        => none
}
