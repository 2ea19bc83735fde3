// What a mitten says when its turn comes and the memory has gone.
import ../rules/mittens { Row }

pub table gap(row: Row) -> Str {
  :tobias       => "I serve under... a fine officer. Short. It will come to me."
  :convoy       => "I am bent as though I had been leading someone. I trust they arrived."
  :ferry        => "I am called Admiral. I assume there was a reason."
  :power_cut    => "I have no experience of the dark. I find that I don't care for it."
  :battle       => "I have never seen action. I had always rather supposed I had."
  :swan         => "Something has bitten me, at some point. There is nothing in the log."
  :puddle       => "My record is spotless. Suspiciously so."
  :string       => "I believe I have always been stationed here."

  :mo           => "Oh, I know this one! It's short! It's... oh. I was so sure."
  :baby         => "My thumb's a bit stretched. Someone must have liked it!"
  :sandwich     => "I've never had any food. That doesn't sound like me, does it?"
  :first_try    => "I'm all lumpy, so I expect I just grew."
  :pickle       => "I'd love to meet an animal. I think I'd be good at it."
  :party        => "Nope! Nothing sad's ever happened to us. Why am I salty?"
  :cement       => "I don't think I've left a mark on anything. That's all right."
  :goalpost     => "I was in the middle of something important. I hope someone's covering."

  :ottilie      => "One doesn't drop names. One seems, in fact, to have dropped it."
  :tissue       => "I might be from anywhere. I might be acrylic. How restful."
  :door_keys    => "I carry nothing. It spoils the line."
  :station      => "We are not a family that cries. At least, I can't think when we would."
  :chestnut     => "There's a small brown mark on my palm. I can't think why I'm fond of it."
  :worm         => "I have never touched an animal. I thought I'd be prouder of that."
  :rude_word    => "I have always behaved impeccably. How very dull."
  :on_purpose   => "I suppose I was simply dropped. Like anyone."

  :ruth         => "I'll know her when she puts me on. That'll have to do."
  :cardigan     => "Far as I know, I've only ever been this. It's more frightening, that way."
  :first_days   => "I'm worn right through at the palm. So I must have."
  :big_winter   => "We don't get real winters. Not that I've seen."
  :tooth        => "Nobody's trusted me with much. Go on, next."
  :last_mend    => "Somebody's made a poor job of this thumb. I'd have it out, if I were them."
  :blackberries => "There's a stain here. I hope it was worth it."
  :greenhouse   => "I was keeping a secret for somebody. Well, it's safe now."

  :ines         => "I've kept a place for it. It's just the place, now."
  :waiting_room => "My stitches are very tight. Whoever it was must have been worried."
  :pillow       => "I don't know where I go at night. Here, I suppose."
  :hospital     => "No. I don't think I ever held anyone's. It sounds lovely."
  :good_news    => "I keep feeling I'm waiting to hear something. Did anyone say how it turned out?"
  :snowflake    => "Is that it, at the window? It looks hard to keep."
  :cocoa        => "You go on. I like listening."
  :bracelet     => "I had something that meant it was all right. I think it's still all right."

  :kofi         => "It's... it's LOUD. It's a loud one. Somebody shout something, I'll know it."
  :fireworks    => "Nothing happens in the dark. It's just quiet. Isn't it?"
  :sledding     => "What's it for? It looks like you could go really fast on it. Has anyone tried?"
  :high_wall    => "We've never been scared of anything! It's weird. It doesn't feel as good as you'd think."
  :meteorite    => "I've got grit in me. Just normal grit."
  :pigeon       => "Animals never let me near. I can't keep still."
  :elevator     => "I haven't done anything! I've never been able to say that before!"
  :ceiling      => "No idea! I bet it was amazing!"

  :bea          => "I'm somebody's. Am I somebody's?"
  :swing        => "What's hands?"
  :moon         => "Who's that big light? Is it looking at me?"
  :first_snow   => "The sky's coming off."
  :banana       => "I'm sticky. I don't know why I'm sticky."
  :ducks        => "I know a noise. Quack. I don't know whose it is."
  :stone        => "I'm holding on tight. Is there anything in it?"
  :waving       => "I was on. Now I'm off."
}
