// The ways that she may have spent the 1950s to the 1980s. They can come in any order.
import ./chapter { Chapter, Witness, episode }

pub const chapters: List<Chapter> = [
  Chapter {
    theme: :fame,
    episodes: [
      episode("A film of her [role] was found, and all [city] wanted to meet her.", [
        (:poster, "Held over for forty weeks. I am told I am a legend."),
        (:glasses, "For the flashbulbs. They wait outside the greengrocer's now."),
        (:newspaper, "Front page, above the war. At my age!"),
      ]),
      episode("She went back on stage, and brought the house down by raising one arm.", [
        (:bouquet, "Twenty minutes on their feet, for four minutes on mine."),
        (:cane, "A prop. Next season every girl in town was carrying one."),
        (:pills, "Throat lozenges. Eleven interviews in a day."),
      ]),
      episode("She was given every honour going.", [
        (:ticket, "Guest of the shipping line. They named the ballroom after me."),
        (:teacup, "A waiter was selling it because I had used it. I outbid three people."),
      ]),
    ],
    witness: Witness {
      name: "Maxwell",
      is_man: true,
      relation: "her agent",
      testimony: "I had two telephones and they were both for her. Presidents were told to try again on Monday.",
      keepsake: (:medal, "The ninth this year, Maxwell. I am starting to clank."),
    },
  },
  Chapter {
    theme: :love,
    episodes: [
      episode("She met Augustine, who ran the hat shop, by taking the wrong umbrella.", [
        (:perfume, "Augustine's. I dab it on the pillow when she's at her sister's."),
        (:scissors, "She cuts my hair in the kitchen and kisses the back of my neck."),
        (:candle, "The power cut ended at nine. We didn't mention it until morning."),
      ]),
      episode("They went up the canals together in a leaking boat.", [
        (:letters, "Posted from the next room. She says I deserve to get nice post."),
        (:map, "Our holiday. A cross wherever we were happy. It's quite hard to read."),
        (:purse, "Emptied in one afternoon, on oysters for her. Would again."),
      ]),
      episode("They held a wedding in the garden, with no one's permission.", [
        (:tiara, "She made it from hat wire and said, there, now you're the bride."),
        (:crutch, "Borrowed to prop up the pear tree that we said our vows under."),
      ]),
    ],
    witness: Witness {
      name: "Colette",
      relation: "Augustine's niece",
      testimony: "She and my aunt held hands under every table in town. They honestly believed it was a secret.",
      keepsake: (:ring, "Look inside, Colette: 'Better late.' May you be half so lucky."),
    },
  },
  Chapter {
    theme: :exile,
    episodes: [
      episode("A new government took her flat, and then her citizenship.", [
        (:passport, "They clipped the corner, and I was from nowhere."),
        (:medal, "From a country that now says I was never there."),
        (:birdcage, "No animals across the border. I opened it on the platform."),
      ]),
      episode("She was put on a boat to [abroad].", [
        (:ticket, "One way. I stood at the back until there was only water."),
        (:teacup, "The one piece of the set that survived the crossing."),
        (:pills, "Not pills. Earth, from the yard in [city]."),
      ]),
      episode("She began again in a language that she never mastered.", [
        (:register, "Evening class for foreigners. I am the oldest, and bottom."),
        (:perfume, "Empty, but if I warm it in my hand it smells of my own street."),
      ]),
    ],
    witness: Witness {
      name: "Yusuf",
      is_man: true,
      relation: "her neighbour at the hostel",
      testimony: "She kept her watch on the old country's time. Years, and she never once unpacked properly.",
      keepsake: (:suitcase, "I kept it packed for going home. You may as well have it, Yusuf."),
    },
  },
  Chapter {
    theme: :want,
    episodes: [
      episode("The dancers' pension fund turned out to be empty.", [
        (:purse, "My pension, in full."),
        (
          :letters,
          "Final demands. I tied them with ribbon so the neighbours would think otherwise.",
        ),
        (:tiara, "Took it to be valued. He gave me the bus fare home, out of pity."),
      ]),
      episode("She cleaned a theatre in [city] by night.", [
        (:candle, "After they cut off the electricity. Bed at six in winter."),
        (:bouquet, "Swept up after someone else's ovation. You can't eat them; I checked."),
        (:door_key, "To the broom cupboard. Warmer than my room, and no meter."),
      ]),
      episode("She took in mending, and went without lunch.", [
        (:pills, "Never refilled. It was these or the rent."),
        (:register, "What I owe the grocer. He has kindly started a second volume."),
      ]),
    ],
    witness: Witness {
      name: "Mr Adeyemi",
      is_man: true,
      relation: "her grocer",
      testimony: "She bought one egg at a time, like a duchess choosing an emerald. I never sent the bill.",
      keepsake: (:thread, "I can't pay, Mr Adeyemi, but bring me your socks."),
    },
  },
  Chapter {
    theme: :hurt,
    episodes: [
      episode("Both her hips gave out.", [
        (:xray, "The doctor called in his colleagues to marvel at the damage."),
        (:cane, "Bed to chair, four minutes. I used to cross a stage in three jumps."),
        (:ring, "Sawn off when my knuckles swelled."),
      ]),
      episode("She had three operations, of which one was a success.", [
        (:pills, "The white ones for the pain, the pink ones for the white ones."),
        (:suitcase, "Kept ready for the hospital. Nightdress, soap, something to bite."),
        (:bouquet, "Ward Six. I woke up, saw these, and assumed the worst."),
      ]),
      episode("She worked out a whole ballet in bed, with two fingers.", [
        (:glasses, "After the third operation even daylight hurt."),
        (:thread, "To keep my fingers moving, the doctor says. An hour to thread the needle."),
      ]),
    ],
    witness: Witness {
      name: "Dr Lindqvist",
      relation: "her surgeon",
      testimony: "Bone on bone, both sides. I have never seen such pain, or such a straight back in spite of it.",
      keepsake: (:slippers, "Exhibit A, Doctor. These are what did it."),
    },
  },
  Chapter {
    theme: :solitude,
    episodes: [
      episode("She had the telephone taken out.", [
        (:door_key, "Turned from the inside. What a lovely sound."),
        (:scissors, "For the telephone wire. Peace at last."),
        (:bouquet, "Left on the step by somebody. I waited until they had gone, and a week more."),
      ]),
      episode("She went out only before dawn, when [city] was empty.", [
        (:birdcage, "He said 'Go away' in my voice. We understood each other."),
        (:map, "Streets where I'm sure to meet nobody, marked in blue."),
        (:register, "Words spoken aloud this year. One page was plenty."),
      ]),
      episode("She danced each night in her kitchen, with the blind down.", [
        (:slippers, "Worn through on linoleum. No audience, no mirror. The stain is jam."),
        (:candle, "I can afford the light, but then people know that I'm in."),
      ]),
    ],
    witness: Witness {
      name: "Wren",
      relation: "the child downstairs",
      testimony: "Nobody went up those stairs, ever. I only knew she was real because the ceiling creaked in waltz time.",
      keepsake: (
        :teacup,
        "To the child who listens on the stairs. Please do not call to thank me.",
      ),
    },
  },
  Chapter {
    theme: :teaching,
    episodes: [
      episode("She caught some children breaking her window, and gave them a class.", [
        (:bell, "Four o'clock, and in they thunder. I have never been so tired or so useful."),
        (:flag, "For the bullfight number. The boys will do anything if there's a cape."),
        (:purse, "Class fees go in here. I keep forgetting to ask for them."),
      ]),
      episode("She ran a free school in a tram depot in [city].", [
        (:register, "Four hundred names. I can still tell you what each did wrong."),
        (:suitcase, "The lending library: practice shoes, sizes one to nine."),
        (:crutch, "Laid across two chairs, it is just the right barre for the under-sixes."),
      ]),
      episode("Her pupils began to open schools of their own.", [
        (:letters, "From old pupils, all asking how I stood it."),
        (:tiara, "Foil, by the Tuesday juniors. 'For Madame, who is strict.'"),
      ]),
    ],
    witness: Witness {
      name: "Joy",
      relation: "her pupil",
      testimony: "I threw the brick, you know. She looked at my arm and said, again, but from the shoulder. I run the school now.",
      keepsake: (:cane, "Your class now, Joy. Tap the floor, never the child."),
    },
  },
  Chapter {
    theme: :defiance,
    episodes: [
      episode("She chained herself to a theatre that was to be pulled down.", [
        (:newspaper, "'A Public Nuisance.' The best notice I ever had."),
        (:door_key, "To the padlock. I told the police I had swallowed it."),
        (:teacup, "Thrown at the Mayor. It bounced, so I threw it again."),
      ]),
      episode("She led the dancers of [city] out on strike.", [
        (:flag, "Sixty swans on a picket line, and me in front."),
        (:crutch, "Nothing wrong with me. They just hate to be photographed arresting it."),
        (:bell, "Rung through the whole of the Minister's speech."),
      ]),
      episode("She went to prison sooner than pay a small fine.", [
        (:purse, "Turned out for the judge. I had plenty at home, but not for him."),
        (:medal, "Sent to shut me up. I wore it to my sentencing."),
      ]),
    ],
    witness: Witness {
      name: "Harriet",
      relation: "her lawyer",
      testimony: "Eleven arrests. I'd beg her to look sorry, and she'd say she had never been given that role.",
      keepsake: (
        :scissors,
        "These went through the Ministry's fence, Harriet. You haven't seen them.",
      ),
    },
  },
]
