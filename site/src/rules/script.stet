// What the speakers say, and what it does to the room.
import ./speeches { Speech }
import ./vector { Vector }

pub table Cue | direction: Str {
  recoil      | "The guests edge away."
  gather      | "The guests shuffle closer."
  admire      | "The guests drift toward the couple."
  left        | "The guests drift to the left."
  right       | "The guests drift to the right."
  band        | "The guests drift toward the band."
}

pub fn Cue.heading(self, speaker: Vector) -> Vector {
  match self {
    :recoil => -speaker.unit()
    :gather => speaker.unit()
    :admire => Vector { y: 1.0 }
    :left => Vector { x: -1.0 }
    :right => Vector { x: 1.0 }
    :band => Vector { y: -1.0 }
  }
}

pub data Line { words: Text, cue: Cue? = none }

pub const line_count = 10

fn say(words: Str, cue: Cue? = none) -> Line { Line { words, cue } }

pub fn line(speech: Speech, index: Int) -> Line {
  match speech {
    :best_man => best_man[index]
    :father => father[index]
    :maid => maid[index]
    :boss => boss[index]
    :encore => encore[index]
  }
}

const best_man: [Line; line_count] = [
  say("…which brings us to the second day of the stag weekend."),
  say("The dictionary defines ‘marriage’ as… sorry, this is ‘marinade’."),
  say("Still, both involve leaving a chicken somewhere for years."),
  say("I promised Tom I wouldn’t mention the rash. So here’s a photo.", cue: :recoil),
  say("He’s like a brother to me. I don’t speak to my brother."),
  say("Can the band hear me? Somebody go and check on the band.", cue: :band),
  say("When Tom first met Sarah… Priya. When Tom first met Priya."),
  say("Sarah’s over there, actually. On the jet ski. Hi, Sarah!", cue: :right),
  say("I’ll be brief. Card sixty-one."),
  say("So raise your glasses, to me, for getting through that!"),
]

const father: [Line; line_count] = [
  say("Is this on? It should be. It cost four hundred pounds."),
  say("I remember the day Priya was born. We took the ring road."),
  say("Look at her. Go on, have a proper look. That dress was my boat.", cue: :admire),
  say("Most people would’ve come off at junction nine. Not me."),
  say("I’m not losing a daughter. I’m gaining a room for the trains."),
  say("There’s an itemized bill under each of your chairs.", cue: :recoil),
  say("Tom is a man of many qualities. He’s punctual."),
  say("Is that someone clamping my car? On the left, by the chip shop?", cue: :left),
  say("Marriage is a lot like loft insulation, in eleven ways."),
  say("To the happy couple! Small sips, please, it has to last."),
]

const maid: [Line; line_count] = [
  say("I didn’t know what to say, so I’ve written a poem."),
  say("‘Oh Priya, Priya, my dearest friend-a. I have put this in my calend-a.’"),
  say("Come in close, everyone. The next verse is whispered.", cue: :gather),
  say("‘Your love is a swan. Your love is a lorry. About your last hamster, I’m so, so sorry.’"),
  say("For this part I’m going to need a volunteer.", cue: :recoil),
  say("‘And Tom, you are there.’ That one doesn’t rhyme."),
  say("I’m not crying because I’m single. I’m crying AND I’m single."),
  say("And now, on your right, the doves! Oh. Oh, those are gulls.", cue: :right),
  say("That concludes the prologue."),
  say("‘So lift up your fizz, for married she is!’"),
]

const boss: [Line; line_count] = [
  say("Nobody asked me to speak, and that’s called leadership."),
  say("Tim has been with us for nine years. Tom. Good to know."),
  say("If you’ll all turn to the slide, which I’ve taped to the tuba.", cue: :band),
  say("What is love, if not a merger with no synergies?"),
  say("Let’s go round the room and each share a fun fact.", cue: :recoil),
  say("I’d rate the vows as ‘meets expectations’."),
  say("Here’s what this wedding taught me about enterprise sales."),
  say("There are free lanyards over by the bride.", cue: :admire),
  say("About the honeymoon, Tom. It hasn’t been approved."),
  say("To growth! I’ll give you all two minutes back."),
]

const encore: [Line; line_count] = [
  say("Good news, everyone. The cards have dried out."),
  say("I’ve lost my place, so I’ll go from the top."),
  say("And I found my ukulele!", cue: :recoil),
  say("I feel much safer here, right next to the dress."),
  say("♪ Ohhh, Tom had a rash and the rash had a name… ♪"),
  say("Just the left side now! Everybody on the left!", cue: :left),
  say("Has anyone else noticed that dog keeps looking at me?"),
  say("Now the right side! No, that’s the lifeboat. Come back!", cue: :right),
  say("♪ Key change! ♪"),
  say("Thank you! I also do funerals!"),
]
