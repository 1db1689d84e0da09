// The figures that the shadow can take.
import ../rules/stories { Story }
import ../rules/themes { Theme }
import ./body { Limb, Pose, Skirt }
import ./point { Point, at }
import ./shapes { Shape }

// `props` are what she wears, holds or sits on.
pub data Figure { pose: Pose, props: List<Shape>, pupil: Pose? = none }

pub fn of_story(story: Story) -> Figure {
  match story {
    :star => star
    :teacher => teacher
    :prodigy => prodigy
    :exile => exile
    :recluse => recluse
    :muse => muse
    :rebel => rebel
    :martyr => martyr
  }
}

pub fn of_theme(theme: Theme) -> Figure {
  match theme {
    :fame => star
    :love => muse
    :exile => exile
    :want => pauper
    :hurt => martyr
    :solitude => recluse
    :teaching => teacher
    :defiance => rebel
  }
}

fn limb(joint: Point, end: Point, tip: Point) -> Limb { Limb { joint, end, tip } }

fn solid(path: Str) -> Shape { :fill("black", path) }

fn rod(width: F64, path: Str) -> Shape { :line("black", width, path) }

// On point in a tiara, with both arms flung up.
const star = Figure {
  pose: Pose {
    head: at(0, -326),
    nod: -0.25,
    chest: at(0, -284),
    hip: at(0, -196),
    back_arm: limb(at(-58, -322), at(-82, -366), at(-102, -378)),
    front_arm: limb(at(58, -322), at(82, -366), at(102, -378)),
    back_leg: limb(at(-2, -112), at(-2, -30), at(1, -2)),
    front_leg: limb(at(78, -158), at(24, -112), at(6, -92)),
    skirt: Skirt { back: at(-88, -208), front: at(88, -208), sag: 56 },
  },
  props: [
    solid("M-16-344L-18-364L-8-353L-4-372L3-354L12-366L10-344Z"),
    solid(
      "M-132-300l4 13l13 4l-13 4l-4 13l-4-13l-13-4l13-4ZM136-320l4 13l13 4l-13 4l-4 13l-4-13l-13-4l13-4ZM112-266l3 8l8 3l-8 3l-3 8l-3-8l-8-3l8-3Z"
    ),
  ],
}

// Leaning on a cane, and showing a pupil how it's done.
const teacher = Figure {
  pose: Pose {
    head: at(-30, -308),
    nod: 0.3,
    chest: at(-38, -268),
    hip: at(-40, -182),
    back_arm: limb(at(-84, -222), at(-104, -178), at(-112, -164)),
    front_arm: limb(at(30, -246), at(78, -262), at(98, -276)),
    back_leg: limb(at(-46, -98), at(-50, -14), at(-72, -3)),
    front_leg: limb(at(-32, -98), at(-30, -14), at(-4, -3)),
    skirt: Skirt { back: at(-92, -40), front: at(14, -40), sag: 14 },
  },
  props: [rod(5, "M-110-170L-122-2")],
  pupil: Pose { ..star.pose, size: 0.48, stand: at(74, 0) },
}

// A child in arabesque, on top of a music box.
const prodigy = Figure {
  pose: Pose {
    head: at(50, -318),
    nod: -0.2,
    chest: at(36, -274),
    hip: at(0, -196),
    back_arm: limb(at(-32, -288), at(-80, -304), at(-102, -304)),
    front_arm: limb(at(102, -292), at(148, -320), at(170, -328)),
    back_leg: limb(at(-84, -204), at(-162, -230), at(-190, -240)),
    front_leg: limb(at(4, -112), at(0, -30), at(3, -2)),
    skirt: Skirt { back: at(-66, -244), front: at(76, -174), sag: 54 },
    size: 0.72,
    stand: at(0, -92),
  },
  props: [
    solid("M-56 0V-10H-50V-66H-58V-76H-22L-16-92H16L22-76H58V-66H50V-10H56V0Z"),
    rod(4, "M50-50H70c0-30 26-14 2 0c24 14-2 30-2 0"),
  ],
}

// Walking into the wind, in a hat and coat, with a suitcase.
const exile = Figure {
  pose: Pose {
    head: at(34, -298),
    nod: 0.25,
    chest: at(18, -260),
    hip: at(0, -176),
    back_arm: limb(at(-42, -222), at(-80, -186), at(-90, -176)),
    front_arm: limb(at(90, -266), at(76, -314), at(58, -328)),
    back_leg: limb(at(-26, -98), at(-74, -32), at(-58, -3)),
    front_leg: limb(at(36, -98), at(54, -14), at(82, -8)),
    skirt: Skirt { back: at(-56, -84), front: at(60, -72), sag: 22 },
  },
  props: [
    solid("M0-320L18-318Q22-342 46-334Q58-328 56-310L74-300Q34-304 0-320Z"),
    solid("M26-282Q-20-300-48-284Q-72-274-100-292L-88-274L-102-266Q-66-256-42-270Q-16-280 22-264Z"),
    rod(4, "M-108-164L-102-180L-78-171L-83-155"),
    solid(
      "M-136-176L-56-147Q-51-145-53-140L-72-88Q-74-83-79-85L-159-114Q-164-116-162-121L-143-173Q-141-178-136-176Z"
    ),
  ],
}

// Hunched in a chair, with only a cat for company.
const recluse = Figure {
  pose: Pose {
    head: at(10, -222),
    nod: 0.55,
    chest: at(-16, -190),
    hip: at(-36, -108),
    back_arm: limb(at(-20, -140), at(24, -128), at(42, -126)),
    front_arm: limb(at(12, -138), at(48, -164), at(62, -172)),
    back_leg: limb(at(42, -104), at(30, -16), at(56, -3)),
    front_leg: limb(at(46, -104), at(54, -16), at(80, -3)),
    skirt: Skirt { back: at(-48, -84), front: at(52, -102), sag: 30 },
  },
  props: [
    rod(7, "M-78-236Q-58-130-60-84L-72-3M-60-84H26L30-3"),
    solid("M-8-206Q-58-196-60-110L14-130Z"),
    solid("M-10-110H52Q64-70 70-26H6Z"),
    solid("M54-190H78Q78-174 70-172H84V-169H48V-172H62Q54-174 54-190Z"),
    rod(2, "M66-198q-8-10 0-18t0-18"),
    solid("M-152 0Q-166-36-134-52L-138-80L-128-72H-120L-110-80L-110-56Q-116-50-114-40V0Z"),
    rod(5, "M-150-4Q-180-6-170-36"),
  ],
}

// Swooning in a long dress, and holding up a rose.
const muse = Figure {
  pose: Pose {
    head: at(-42, -310),
    nod: -0.6,
    chest: at(-22, -274),
    hip: at(6, -190),
    back_arm: limb(at(-84, -246), at(-122, -218), at(-144, -214)),
    front_arm: limb(at(34, -318), at(52, -360), at(46, -378)),
    back_leg: limb(at(-26, -112), at(-74, -46), at(-94, -24)),
    front_leg: limb(at(14, -108), at(10, -28), at(14, -2)),
    skirt: Skirt { back: at(-124, -92), front: at(62, -52), sag: 64 },
  },
  props: [
    rod(2.5, "M56-358L24-388"),
    solid("M28-384Q4-378 4-392L12-394L10-404Q30-406 28-384ZM38-374Q22-372 22-362Q36-362 38-374Z"),
    solid(
      "M92-330q14-4 10 10q-12 2-10-10M116-276q14 4 4 14q-10-4-4-14M98-216q14-6 12 8q-12 4-12-8"
    ),
  ],
}

// Lunging forward under a flag.
const rebel = Figure {
  pose: Pose {
    head: at(30, -282),
    nod: -0.25,
    chest: at(22, -242),
    hip: at(6, -158),
    back_arm: limb(at(-42, -218), at(-86, -194), at(-100, -188)),
    front_arm: limb(at(76, -272), at(90, -320), at(92, -332)),
    back_leg: limb(at(-52, -92), at(-112, -26), at(-132, -4)),
    front_leg: limb(at(78, -106), at(70, -16), at(98, -3)),
    skirt: Skirt { back: at(-90, -104), front: at(84, -112), sag: 36 },
  },
  props: [
    rod(5, "M104-230L80-412"),
    solid("M81-406Q36-424-4-400T-98-396L-70-374L-104-352Q-50-330-10-344T90-338Z"),
  ],
}

// Bowed over a crutch, with one foot off the ground.
const martyr = Figure {
  pose: Pose {
    head: at(36, -290),
    nod: 0.75,
    chest: at(8, -260),
    hip: at(-12, -178),
    back_arm: limb(at(-28, -208), at(-30, -158), at(-26, -136)),
    front_arm: limb(at(42, -212), at(56, -166), at(58, -152)),
    back_leg: limb(at(8, -100), at(-52, -54), at(-68, -28)),
    front_leg: limb(at(-8, -96), at(-14, -14), at(12, -3)),
    skirt: Skirt { back: at(-66, -84), front: at(30, -76), sag: 16 },
  },
  props: [
    rod(4.5, "M20-246L64-110L84-3M44-250L68-150L64-110M48-158L66-162"),
    rod(9, "M16-246L50-252"),
  ],
}

// Bent over a mop.
const pauper = Figure {
  pose: Pose {
    head: at(52, -256),
    nod: 0.7,
    chest: at(18, -234),
    hip: at(-38, -172),
    back_arm: limb(at(8, -182), at(46, -196), at(58, -198)),
    front_arm: limb(at(52, -186), at(72, -142), at(78, -128)),
    back_leg: limb(at(-40, -94), at(-62, -14), at(-36, -3)),
    front_leg: limb(at(-12, -96), at(-20, -14), at(6, -3)),
    skirt: Skirt { back: at(-92, -52), front: at(14, -48), sag: 12 },
  },
  props: [
    rod(5, "M40-244L112-30"),
    solid("M104-40L118-42Q138-20 156 0H84Q100-16 104-40Z"),
    solid("M-156-52H-102L-110 0H-148Z"),
    rod(2.5, "M-154-52C-150-90-108-90-104-52"),
  ],
}
