// The ways that she may have spent the 1920s, 1930s and 1940s. They can come in any order.
import ./chapter { Chapter, Witness, episode }

pub const chapters: List<Chapter> = [
  Chapter {
    theme: :fame,
    episodes: [
      episode("Her [role] was the sensation of [city].", [
        (:bouquet, "One of ninety that night. They had to sweep a path for me to bow."),
        (:slippers, "Admirers drank champagne out of these. That stain is the champagne."),
        (:crutch, "The conductor's. He fell off his box applauding and had me sign it."),
      ]),
      episode("She toured the world, top of the bill.", [
        (:poster, "No title, no orchestra, only my surname. It was enough."),
        (:passport, "Nineteen countries, every seat sold. Home by Christmas, as promised."),
        (:glasses, "To cross a hotel lobby without being mobbed. Useless."),
      ]),
      episode("Her face was on everything that could be sold.", [
        (:tin, "They put me on the sardines. Nobody ever put Pavlova on sardines."),
        (:letters, "One week's proposals from strangers. My secretary did the refusing."),
      ]),
    ],
    witness: Witness {
      name: "Minette",
      relation: "her dresser",
      testimony: "They unharnessed the horses and pulled her cab themselves. I sold her hairpins and bought a house.",
      keepsake: (:tiara, "From the grateful city of [city]. It pinches. Yours, Minette."),
    },
  },
  Chapter {
    theme: :love,
    episodes: [
      episode("She fell for the rehearsal pianist.", [
        (:letters, "He left one in the piano stool daily. I was never early for work before."),
        (:metronome, "His. He set it slow so that rehearsal would last longer."),
        (:pills, "For a headache I didn't have, so that he'd walk me home."),
      ]),
      episode("They married between a matinee and an evening show.", [
        (:ring, "Off a dressing-room curtain. I have refused to let him replace it."),
        (:ticket, "Honeymoon: once round the harbour. We didn't look at it."),
        (:tin, "The wedding breakfast. One fork. Never happier."),
      ]),
      episode("They kept house over a chemist's in [city].", [
        (:door_key, "Never used. He always heard me on the stairs."),
        (:teacup, "We owned several, but he liked to drink from my side of this one."),
      ]),
    ],
    witness: Witness {
      name: "Ottilie",
      relation: "her sister-in-law",
      testimony: "You couldn't be in a room with those two. He'd play one chord and she'd blush to the knees.",
      keepsake: (:locket, "Your brother at the piano, Ottilie. I have the original at home."),
    },
  },
  Chapter {
    theme: :exile,
    episodes: [
      episode("Her papers were cancelled, and she had two days to leave [city].", [
        (:passport, "The stamp means 'do not come back'. It took him one second."),
        (:bouquet, "From my window box. I picked them while the policeman waited."),
        (:door_key, "I left a pan soaking. I still think about that pan."),
      ]),
      episode("She was turned back at three frontiers.", [
        (:suitcase, "Fourteen addresses. I stopped taking things out of it."),
        (:tiara, "One stone for each border guard. I got across with two to spare."),
        (:register, "Consulates, opening hours, and what each one said instead of yes."),
      ]),
      episode("She was let into [abroad], under a misspelled name.", [
        (:letters, "All mine, to people back home. All returned, 'no such street'."),
        (:scissors, "For cutting the labels from my clothes, so no one knew where I was from."),
      ]),
    ],
    witness: Witness {
      name: "Lazar",
      is_man: true,
      relation: "a clerk at the refugee office",
      testimony: "She was in my queue every morning with no country at all, standing in fifth position.",
      keepsake: (:map, "Every line on it has moved, Lazar. File it under Lost Property."),
    },
  },
  Chapter {
    theme: :want,
    episodes: [
      episode("The company went bankrupt, and the manager left with the wages.", [
        (:purse, "My savings, shown actual size."),
        (:poster, "What we were given instead of wages. I lined my coat with the rest."),
        (:suitcase, "The landlady held it against the rent. I waved to it through her window."),
      ]),
      episode("She danced with strangers at a penny a turn.", [
        (:thread, "My stockings are now more darn than stocking."),
        (:perfume, "Cold tea. The real thing went on a sack of coal."),
        (:slippers, "Resoled with cardboard. The red is beetroot, which was also dinner."),
      ]),
      episode("She sold nearly everything that she owned.", [
        (:scissors, "My hair fetched eleven days' bread."),
        (:medal, "The only thing the pawnbroker wouldn't take."),
      ]),
    ],
    witness: Witness {
      name: "Bruno",
      is_man: true,
      relation: "her landlady's son",
      testimony: "She ate what came back on our plates and thought we didn't know. Mother began leaving whole potatoes.",
      keepsake: (:tin, "The last of the rent, Bruno. Tell your mother it is all I have."),
    },
  },
  Chapter {
    theme: :hurt,
    episodes: [
      episode("She fell through an open trap during [role].", [
        (:slippers, "They had to cut the left one off me."),
        (:bouquet, "From the management, in place of compensation."),
        (:newspaper, "Page nine, 'Dancer Falls'. Four metres, and they gave it four lines."),
      ]),
      episode("She spent two years in a plaster jacket.", [
        (:xray, "My spine. Even I can see that it shouldn't go like that."),
        (:birdcage, "The nurse hung a finch where I could see it without moving my neck."),
        (:letters, "From five surgeons. They all say 'never', in different handwriting."),
      ]),
      episode("She fought her way off morphine and back on to her feet.", [
        (:register, "Drops per night: 40, 40, 35, 40, 30. The blots are sweat."),
        (:ticket, "To the mud baths and back. I travelled as a stretcher."),
      ]),
    ],
    witness: Witness {
      name: "Sister Benedetta",
      relation: "her nurse",
      testimony: "I turned that woman every two hours. She did her exercises with her eyebrows, having nothing else.",
      keepsake: (:crutch, "Eleven steps without it today. Give it to the next one, Sister."),
    },
  },
  Chapter {
    theme: :solitude,
    episodes: [
      episode("She walked out in an interval, and told nobody where she was going.", [
        (:glasses, "Put on at the stage door. I had simply had enough of being looked at."),
        (:suitcase, "I only went six stops on the tram. Nobody thought to look there."),
        (:poster, "The night I didn't come back for Act Two. Such a quiet walk."),
      ]),
      episode("She lived in a beekeeper's hut outside [city].", [
        (:teacup, "I threw out the other one in case it gave anybody ideas."),
        (:letters, "Unopened. They make a good wedge for the table."),
        (:mask, "Against the bees. It also works on the postman."),
      ]),
      episode("She made a dance three hours long, and showed it to no one.", [
        (:metronome, "The only other voice in the house."),
        (:tin, "Bought by the crate, best quality, so I need never go to the shop."),
      ]),
    ],
    witness: Witness {
      name: "Ferdy",
      is_man: true,
      relation: "the postman",
      testimony: "I was the only soul she saw for years, and she hid from me. I could see her feet under the curtain.",
      keepsake: (:door_key, "In case the milk is still out after a week, Ferdy. Not otherwise."),
    },
  },
  Chapter {
    theme: :teaching,
    episodes: [
      episode("She took over a children's class for one afternoon, and stayed.", [
        (:register, "Thirty-one girls and a boy called Emil. Sixty-four left feet."),
        (:pills, "Peppermints. One for anybody who remembers which way is left."),
        (:xray, "Little Vera's ankle. Only a sprain. I used it to show the class the bones."),
      ]),
      episode("She opened a school above the fish market in [city].", [
        (:cane, "For beating time and pointing at knees. I have never leaned on it."),
        (:tin, "Rosin for the beginners. The fishmonger gives us the tins."),
        (:door_key, "To the studio. There were always pupils on the step before me."),
      ]),
      episode("Her first pupil got into the Opera.", [
        (:bouquet, "Thrown to Emil at his debut. He walked it straight round to my classroom."),
        (:thread, "Forty snowflake costumes for the school show. Never again. (Annually.)"),
      ]),
    ],
    witness: Witness {
      name: "Emil",
      is_man: true,
      relation: "her first pupil",
      testimony: "She was in that classroom from dawn, shouting at our knees. Everything I know, she put there.",
      keepsake: (:metronome, "You still rush the adagio, Emil. Take it with you."),
    },
  },
  Chapter {
    theme: :defiance,
    episodes: [
      episode("She danced a ballet that the censor had banned.", [
        (:mask, "The Minister's face. I danced him as a goose, with him in the front row."),
        (:poster, "The censor pasted BANNED on it. We pasted the new address on that."),
        (:bouquet, "From the Minister, beforehand. I wore them on the goose's behind."),
      ]),
      episode("She carried messages for the underground in [city].", [
        (:newspaper, "Printed under the stage, in time with the loud parts."),
        (:slippers, "A toe holds eleven names, rolled tight. No soldier will touch a bloody shoe."),
        (:letters, "'Darling' meant the bridge. 'I ache for you' meant Thursday."),
      ]),
      episode("She refused to curtsey to the General.", [
        (:medal, "He pinned it on. I unpinned it and stirred my coffee with it."),
        (:ticket, "Friends bought it so I could run. Let the General leave, I said."),
      ]),
    ],
    witness: Witness {
      name: "Kasimir",
      is_man: true,
      relation: "a stagehand and forger",
      testimony: "She was arrested four times and corrected the interrogator's posture. Nothing on earth would make her bow.",
      keepsake: (:flag, "Out of my bodice at the curtain call. Hide it, Kasimir, they're coming."),
    },
  },
]
