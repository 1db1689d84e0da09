// The ways that she may have spent the 1910s, as a child.
import ./chapter { Chapter, Witness, episode }

pub const chapters: List<Chapter> = [
  Chapter {
    theme: :fame,
    episodes: [
      episode("She went on for a sick soloist in [home], and stopped the show.", [
        (:poster, "My name, bigger than I was. They spelled it wrong and sold out anyway."),
        (:slippers, "Nine curtain calls. Nobody noticed the blister but me."),
        (:candle, "The lights failed and the whole house held these up so I could finish."),
      ]),
      episode("She was toured through the provinces as the Infant Marvel.", [
        (:tiara, "From a countess, who took it off her own head while the others clapped."),
        (:suitcase, "Thirty towns. I stood on this at stations so the crowd could see me."),
        (:pills, "Sugared violets. Mama sold them in the foyer with my face on the label."),
      ]),
      episode("She was sent for to dance at the palace.", [
        (:ticket, "First class, paid by the palace. The captain asked for my autograph."),
        (:scissors, "Ladies kept begging for a curl. By spring I had to wear a hat."),
      ]),
    ],
    witness: Witness {
      name: "Pim",
      is_man: true,
      relation: "her little brother",
      testimony: "People queued in the snow to see that child. I held her coat, and they asked to touch it.",
      keepsake: (:medal, "Pinned on me at the palace. For Pim, who had to wait outside."),
    },
  },
  Chapter {
    theme: :love,
    episodes: [
      episode("Her father, a baker, turned the flour loft into a theatre for her.", [
        (:locket, "Papa's picture. He never missed a show, and he was the only seat."),
        (:candle, "Footlights. Papa lit twelve every Sunday and called me his swallow."),
        (:door_key, "To the flour loft. He had it cut for me and tied on a ribbon."),
      ]),
      episode("She spent a summer being spoiled by three aunts.", [
        (:letters, "Mama wrote every day, though I was only across the river."),
        (:ticket, "The ferry to the aunts. All three came to fetch me and fought for my hand."),
        (:mask, "Aunt Roza sat up all night sewing it, because I wanted to be a fox."),
      ]),
      episode("The whole street saw her off to ballet school.", [
        (:suitcase, "I opened it on the train. They had each hidden a cake in it."),
        (:thread, "Mama sewed a kiss into every hem. I was still finding them years later."),
      ]),
    ],
    witness: Witness {
      name: "Dorrit",
      relation: "her cousin",
      testimony: "No child was ever so adored. The whole street was silly about her, and I was sick with envy.",
      keepsake: (:ring, "Grandmother's, slipped into my glove at the station. Your turn, Dorrit."),
    },
  },
  Chapter {
    theme: :exile,
    episodes: [
      episode("Her family fled [home] by night.", [
        (:map, "Papa's pencil line stops at the border. After that we asked people."),
        (:door_key, "Mama locked up carefully. We heard later there was no door."),
        (:tiara, "Glass, from the school play. I could bring one thing and I chose this."),
      ]),
      episode("They waited a winter at the frontier.", [
        (:passport, "Five of us on one page, from a country that had stopped existing."),
        (:ring, "Offered to the border guard. He took the horse instead."),
        (:slippers, "I walked over the mountains in these. My boots were left at home."),
      ]),
      episode("They landed in [abroad], knowing no one.", [
        (:register, "Foreign words, ten a day. The first is 'please', the second is 'lost'."),
        (:newspaper, "From home, eight months old. Papa read it until it fell apart."),
      ]),
    ],
    witness: Witness {
      name: "Osip",
      is_man: true,
      relation: "a boy from the same boat",
      testimony: "We were children with labels round our necks. She asked at every port if this was where we lived.",
      keepsake: (
        :ticket,
        "Steerage to [abroad], one way. Keep mine, Osip. I never want to see it.",
      ),
    },
  },
  Chapter {
    theme: :want,
    episodes: [
      episode("The mill closed, and she danced in the street for coins.", [
        (:purse, "What I passed round after dancing. This was a typical day."),
        (:poster, "Off a wall. We stuffed them in the window where the glass should be."),
        (:bell, "Rung on the corner until people stopped. No crowd, no supper."),
      ]),
      episode("The family moved into one cellar room.", [
        (:tin, "Christmas dinner, between six. I was given the oil."),
        (:ring, "Mama's. In the pawnshop on Monday, out on Saturday, in on Monday."),
        (:suitcase, "The baby slept in it. We had burned the cot."),
      ]),
      episode("She scrubbed the ballet school's floors to pay for her lessons.", [
        (:bouquet, "Out of the theatre bins. I sold the better ones twice."),
        (:slippers, "A rich girl's cast-offs, two sizes small. Free, though."),
      ]),
    ],
    witness: Witness {
      name: "Nessa",
      relation: "her younger sister",
      testimony: "We had one pair of boots between us. She danced because it was the only way to get warm.",
      keepsake: (:candle, "A week's light, Nessa. Remember how we marked off the days with a pin?"),
    },
  },
  Chapter {
    theme: :hurt,
    episodes: [
      episode("A fever left her unable to stand.", [
        (:pills, "Three a day, for the legs. They tasted of pennies and did nothing."),
        (:bell, "To ring when I needed turning over."),
        (:bouquet, "From the neighbours, a little early. The doctor had given me a week."),
      ]),
      episode("A surgeon broke and reset her left leg.", [
        (:xray, "My shin, before they broke it again on purpose."),
        (:medal, "'For a brave patient.' I had bitten the surgeon."),
        (:scissors, "They cut the plaster off with these. The leg was thin as a leek."),
      ]),
      episode("She was sent to dancing class to learn how to walk again.", [
        (:metronome, "One step to each tick, bed to window. I screamed at the slowest setting."),
        (:map, "On the ceiling over my hospital bed. I still know every river."),
      ]),
    ],
    witness: Witness {
      name: "Tibor",
      is_man: true,
      relation: "the boy in the next bed",
      testimony: "Years in that ward, in irons to the hip. They only let her dance as a sort of medicine.",
      keepsake: (:crutch, "Outgrown at last. You have it, Tibor, and then throw it in the river."),
    },
  },
  Chapter {
    theme: :solitude,
    episodes: [
      episode("She was sent to live with a deaf uncle at a lighthouse.", [
        (:door_key, "Uncle was up the tower all night and asleep all day. I let myself in."),
        (:ticket, "The mail boat, every other month. It was the only face I saw."),
        (:bell, "For fog. I rang it on clear days too, to hear something."),
      ]),
      episode("She taught herself to dance by watching gulls.", [
        (:teacup, "I laid tea for two and did both voices."),
        (:poster, "I lettered it myself. Attendance: one seal."),
        (:letters, "To a friend I made up. I also wrote the replies."),
      ]),
      episode("She passed a whole winter without speaking.", [
        (:register, "Every ship that went by without stopping. 1,204."),
        (:candle, "If I set it on the floor, I had a shadow to dance with."),
      ]),
    ],
    witness: Witness {
      name: "Anselm",
      is_man: true,
      relation: "the mail-boat boy",
      testimony: "There wasn't another child for twenty miles. I'd see her on the rocks, curtseying to nobody.",
      keepsake: (:birdcage, "My only company, until I let it go. Take the cage ashore, Anselm."),
    },
  },
  Chapter {
    theme: :defiance,
    episodes: [
      episode("She danced on the convent's dinner table, having been told not to.", [
        (:scissors, "The nuns said dancing or my plaits. I handed them the plaits."),
        (:cane, "Sister Agathe's. Six strokes, and then I stole it."),
        (:bell, "I took out the clapper. No prayers for two glorious days."),
      ]),
      episode("She led the dormitory out on strike.", [
        (:flag, "A petticoat and red ink. Flown from the chapel roof."),
        (:door_key, "We locked the nuns out and passed our demands under the door."),
        (:tin, "Siege rations. We held out until Thursday and I never said sorry."),
      ]),
      episode("She was expelled, and refused the husband that was found for her.", [
        (:ring, "The notary's son's. I said no, then no from the top of a tree."),
        (:medal, "For Obedience. Not mine, obviously. I wore it to be expelled in."),
      ]),
    ],
    witness: Witness {
      name: "Clothilde",
      relation: "her schoolfriend",
      testimony: "She was a holy terror. If you wanted her to do a thing, you had only to forbid it.",
      keepsake: (:mask, "Worn to the carnival I was forbidden. You held the ladder, Clothilde."),
    },
  },
]
