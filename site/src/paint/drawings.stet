// A drawing of each kind of object, in a square that's 100 units wide.
import browser
import ../rules/kinds { Kind }
import ./shapes { Pen, Shape, paint_shapes }

const paper = "#f1e4c6"
const old_paper = "#d3bf96"
const ink = "#33272a"
const brass = "#dcab4a"
const old_brass = "#9c7230"
const silver = "#cdd3d6"
const steel = "#848f98"
const red = "#bb3b33"
const wine = "#7c2630"
const pink = "#eab4a4"
const wood = "#a9703f"
const leather = "#6e4226"
const green = "#6d8454"
const blue = "#47749a"
const glass = "#b5d8d5"

// Paints an object with its middle at x and y. With `shade`, it paints only the silhouette.
pub fn paint_object(
  pen: Pen,
  kind: Kind,
  x: F64,
  y: F64,
  size: F64,
  tilt: F64 = 0.0,
  shade: Str? = none,
) {
  pen.save()
  pen.translate(x, y)
  pen.rotate(tilt)
  pen.scale(size / 100.0, size / 100.0)
  pen.translate(-50, -50)
  paint_shapes(pen, drawing_of(kind), ink: shade)
  pen.restore()
}

fn drawing_of(kind: Kind) -> List<Shape> {
  match kind {
    :bouquet => [
      :line(green, 3, "M44 95L54 60L70 30M56 95L46 60L28 34M50 96V22"),
      :fill(green, "M36 54Q12 56 8 40Q28 36 36 54M64 54Q90 54 93 38Q72 36 64 54"),
      :fill(old_paper, "M24 46L50 54L77 45L55 80H45Z"),
      :oval(wine, 28, 31, 13, 12),
      :oval(wine, 72, 29, 13, 12),
      :oval(red, 49, 18, 14, 13),
      :oval(red, 50, 42, 14, 13),
      :line(
        pink,
        1.5,
        "M49 18q5-2 2-6q-10-2-9 7q5 9 14 1M50 42q5-2 2-6q-10-2-9 7q5 9 14 1M28 31q3-7-5-4q-2 11 10 8M72 29q3-7-5-4q-2 11 10 8",
      ),
      :line(red, 3, "M50 77q-18-10-14 3q6 3 14-3q18-10 14 3q-6 3-14-3"),
    ]
    :poster => [
      :fill(paper, "M19 5H81V84L70 95H19Z"),
      :fill(old_paper, "M81 84H70V95Z"),
      :oval(red, 50, 49, 23, 23),
      :line(ink, 6, "M29 16H71"),
      :fill(ink, "M49 40L36 56H65L53 40Z"),
      :oval(ink, 51, 35, 4, 4),
      :line(ink, 2.4, "M50 55V74M52 56L70 62M50 42L38 31M52 42L66 36M28 81H62M28 87H52"),
    ]
    :tiara => [
      :line(silver, 3, "M9 68L10 46L22 60L29 34L40 56L50 22L60 56L71 34L78 60L90 46L91 68"),
      :fill(silver, "M6 66Q50 50 94 66L91 78Q50 62 9 78Z"),
      :line(steel, 2, "M10 76Q50 61 90 76"),
      :oval(paper, 10, 44, 4, 4),
      :oval(paper, 29, 32, 5, 5),
      :oval(paper, 71, 32, 5, 5),
      :oval(paper, 90, 44, 4, 4),
      :oval(paper, 50, 20, 6, 6),
      :fill(blue, "M50 42L57 55L50 67L43 55Z"),
    ]
    :medal => [
      :fill(blue, "M32 8H68V36L50 52L32 36Z"),
      :fill(paper, "M45 8H55V47L50 52L45 47Z"),
      :line(brass, 5, "M30 8H70"),
      :oval(old_brass, 50, 71, 24, 24),
      :oval(brass, 50, 71, 20, 20),
      :fill(old_brass, "M50 56l4 10h11l-9 7l3 11l-9-6l-9 6l3-11l-9-7h11Z"),
    ]
    :letters => [
      :fill(old_paper, "M6 32L84 18L92 66L14 80Z"),
      :fill(glass, "M12 24L93 30L90 78L9 72Z"),
      :fill(paper, "M9 34H91V82H9Z"),
      :fill(blue, "M73 39H86V53H73Z"),
      :line(steel, 1.6, "M50 67H80M50 74H72"),
      :line(red, 3.5, "M36 26V81M10 58H90M36 58q-22-22-18-5q6 7 18 5q22-22 18-5q-6 7-18 5l-10 15"),
    ]
    :ring => [
      :line(old_brass, 10, "M50 36a26 26 0 1 0 .1 0"),
      :line(brass, 6, "M49 35a26 26 0 1 0 .1 0"),
      :fill(brass, "M37 27H63L58 41H42Z"),
      :fill(red, "M33 22L41 10H59L67 22L50 37Z"),
      :line(pink, 1.4, "M35 22H65M45 11L43 22L50 35L57 22L55 11"),
    ]
    :locket => [
      :line(old_brass, 2.5, "M50 40C10 24 20 0 48 8C84 0 88 26 50 40"),
      :fill(brass, "M50 95C8 66 18 30 42 40L50 46L58 40C82 30 92 66 50 95Z"),
      :line(old_brass, 2, "M50 85C24 66 26 42 42 49L50 55L58 49C74 42 76 66 50 85"),
      :oval(red, 50, 67, 4.5, 4.5),
    ]
    :perfume => [
      :fill(glass, "M30 38H52L72 58L62 90H20L10 58Z"),
      :fill(pink, "M16 62H66L59 85H23Z"),
      :fill(brass, "M33 18H49V38H33Z"),
      :line(brass, 4, "M26 22H62"),
      :oval(wine, 76, 25, 15, 11),
      :line(wine, 2, "M88 30L87 56M89 30L92 56M90 30L96 54"),
      :line(paper, 2, "M31 44L21 57L26 78"),
    ]
    :suitcase => [
      :line(leather, 5, "M37 28V17H63V28"),
      :fill(wood, "M10 27H90q6 0 6 6V80q0 6-6 6H10q-6 0-6-6V33q0-6 6-6Z"),
      :fill(leather, "M18 27h8V86h-8ZM74 27h8V86h-8Z"),
      :fill(brass, "M16 42h12v8H16ZM72 42h12v8H72Z"),
      :oval(paper, 42, 52, 10, 10),
      :oval(red, 42, 52, 5, 5),
      :fill(blue, "M48 66L68 61L71 75L51 80Z"),
    ]
    :passport => [
      :fill(paper, "M26 12H81V94H26Z"),
      :fill("#35566f", "M19 7H73q4 0 4 4V86q0 4-4 4H19Z"),
      :line(brass, 2, "M49 33a15 15 0 1 0 .1 0M34 48H64M49 33q-14 15 0 30q14-15 0-30"),
      :line(brass, 3.5, "M33 20H65"),
      :fill(paper, "M34 73H64V81H34Z"),
    ]
    :ticket => [
      :fill(pink, "M3 25H97V43a7 7 0 0 0 0 14V75H3V57a7 7 0 0 0 0-14Z"),
      :line(wine, 1.5, "M74 28v5m0 5v5m0 5v5m0 5v5m0 5v4M82 36V64M17 68q6-5 12 0t12 0t12 0t12 0"),
      :fill(ink, "M17 52H67L60 63H23ZM28 45H56V52H28Z"),
      :fill(red, "M33 33h6V45h-6ZM45 33h6V45h-6Z"),
    ]
    :map => [
      :fill(paper, "M5 22L35 14L65 22L95 14V78L65 86L35 78L5 86Z"),
      :fill(old_paper, "M35 14L65 22V86L35 78Z"),
      :fill(glass, "M5 58Q22 50 28 64T48 81L35 78L5 86Z"),
      :fill(green, "M68 28Q80 18 90 26Q92 42 80 40T68 28"),
      :line(red, 2.2, "M16 34Q36 26 44 46T78 62M76 56l10 11m0-11l-10 11"),
    ]
    :purse => [
      :fill(green, "M24 36H76Q102 86 72 88H28Q-2 86 24 36Z"),
      :line(brass, 5, "M18 48Q20 30 34 30H66Q80 30 82 48"),
      :oval(brass, 45, 21, 5.5, 5.5),
      :oval(brass, 56, 20, 5.5, 5.5),
      :fill(ink, "M23 44Q26 33 36 33H64Q74 33 77 44Q50 52 23 44"),
      :fill(old_paper, "M54 62L73 60L75 77L56 79Z"),
      :line(ink, 1.3, "M52 67h6m-5 7h6M71 65h6m-5 7h6M64 58v6M65 75v6"),
    ]
    :thread => [
      :fill(blue, "M26 24H66V78H26Z"),
      :fill(wood, "M18 12H74V19L66 26H26L18 19ZM18 90H74V83L66 76H26L18 83Z"),
      :line(glass, 1.2, "M27 36L65 32M27 46L65 42M27 56L65 52M27 66L65 62"),
      :line(silver, 3, "M34 68L86 22"),
      :line(blue, 2, "M86 22Q100 44 84 58T92 88"),
    ]
    :tin => [
      :fill(steel, "M5 46H95V66q0 12-14 12H19Q5 78 5 66Z"),
      :fill(silver, "M19 28H81q14 0 14 14v8q0 14-14 14H19Q5 64 5 50V42Q5 28 19 28Z"),
      :fill(red, "M20 33H70V59H20q-10 0-10-10V43q0-10 10-10Z"),
      :fill(paper, "M17 46Q34 33 54 44L64 38V54L54 48Q34 59 17 46Z"),
      :oval(ink, 25, 45, 1.6, 1.6),
      :line(steel, 8, "M76 31V61"),
      :line(silver, 3, "M76 30V22c-14-12 14-12 0 0"),
    ]
    :candle => [
      :line(old_brass, 4, "M74 80c26-2 16-28 2-14q-4 6-2 14"),
      :fill(brass, "M8 78H82Q76 92 45 92T8 78ZM30 68H60V78H30Z"),
      :fill(paper, "M34 42Q45 47 56 40V68H34Z"),
      :line(paper, 5, "M34 44V56M56 43V72"),
      :fill("#f0a63c", "M46 6Q62 30 46 38Q30 32 46 6Z"),
      :line(ink, 1.8, "M45 44L46 31"),
    ]
    :slippers => [
      :line(
        pink,
        2.5,
        "M32 36C8 16 34-2 48 12C62-2 94 12 68 36M48 12Q40 24 38 36M48 12Q60 22 60 36",
      ),
      :fill("#d3978a", "M34 26C52 28 46 62 38 93H24C14 64 16 26 34 26Z"),
      :fill(pink, "M62 26C80 24 86 62 78 94H64C52 66 44 28 62 26Z"),
      :fill(
        old_paper,
        "M33 32C44 34 39 62 31 66C22 62 22 32 33 32ZM63 32C74 32 77 62 68 66C59 62 52 34 63 32Z",
      ),
      :fill(wine, "M62 86Q68 74 73 83Q78 80 80 85L78 94H64ZM23 88Q30 82 39 89L38 93H24Z"),
    ]
    :pills => [
      :fill("#a85f22", "M31 22H57V30Q70 32 70 44V86q0 6-6 6H24q-6 0-6-6V44Q18 32 31 30Z"),
      :fill(old_paper, "M31 8H57L55 22H33Z"),
      :fill(paper, "M18 48H70V78H18Z"),
      :fill(red, "M41 53h6v7h7v6h-7v7h-6v-7h-7v-6h7Z"),
      :oval(paper, 80, 88, 7, 4),
      :oval(pink, 89, 80, 6, 4),
    ]
    :crutch => [
      :line(wood, 5, "M54 10L38 62L24 92M80 22L43 64L24 92"),
      :line(leather, 7, "M45 42L57 48"),
      :line(paper, 11, "M51 8Q64 20 83 22"),
      :line(steel, 8, "M26 88L23 94"),
    ]
    :xray => [
      :fill(steel, "M16 5H84V95H16Z"),
      :fill("#1f3140", "M19 8H81V92H19Z"),
      :line(glass, 7, "M50 17v4m0 10v4m1 10l2 4m0 10l-2 4"),
      :line(
        glass,
        3,
        "M42 20Q28 20 26 30M58 20Q72 20 74 30M42 32Q29 32 27 42M58 32Q71 32 73 42M43 44Q32 45 30 53M61 44Q70 45 71 53",
      ),
      :fill(glass, "M50 72Q26 56 28 74Q36 88 50 86Q64 88 72 74Q74 56 50 72Z"),
    ]
    :door_key => [
      :line(old_brass, 8, "M29 12a17 17 0 1 0 .1 0M42 42L86 86M82 82L71 93M70 70L61 79"),
      :line(brass, 4, "M28 11a17 17 0 1 0 .1 0M41 41L85 85M53 43L43 53"),
    ]
    :teacup => [
      :oval(silver, 48, 78, 44, 9),
      :oval(paper, 48, 76, 42, 7),
      :line(paper, 5, "M76 40C100 32 96 62 68 62"),
      :fill(paper, "M15 30H81Q80 66 60 75H36Q16 66 15 30Z"),
      :oval(brass, 48, 30, 33, 7),
      :oval(leather, 48, 30, 30, 5),
      :line(blue, 2.2, "M21 47q7-7 13 2t14 1t14 0t13-3M35 74H61"),
      :oval(blue, 48, 62, 3.5, 3.5),
    ]
    :glasses => [
      :line(wood, 3.5, "M6 46L24 24Q30 20 33 28M94 46L80 24Q74 20 70 28M42 50Q50 44 58 50"),
      :fill(
        wood,
        "M1 40Q30 38 46 48Q46 76 24 75Q6 72 1 40ZM99 40Q70 38 54 48Q54 76 76 75Q94 72 99 40Z",
      ),
      :oval("#1d2428", 25, 57, 15, 13),
      :oval("#1d2428", 75, 57, 15, 13),
      :line(steel, 2, "M17 57L25 49M67 57L75 49"),
    ]
    :birdcage => [
      :line(
        brass,
        2,
        "M20 86V46C20 6 80 6 80 46V86M32 86V46Q32 20 50 16Q68 20 68 46V86M44 86V46Q44 24 50 16Q56 24 56 46V86M20 46H80M50 4a6 6 0 1 0 .1 0",
      ),
      :line(wood, 3, "M28 66H72"),
      :fill(old_brass, "M15 84H85V95H15Z"),
    ]
    :metronome => [
      :fill(wood, "M41 8L50 4L59 8L80 94H20Z"),
      :fill(leather, "M25 73H75L80 94H20Z"),
      :fill(paper, "M45 16H55L62 69H38Z"),
      :line(ink, 1, "M47 26h6M46 36h8M45 46h10M44 56h12"),
      :line(silver, 3, "M50 70L78 18"),
      :fill(brass, "M66 27L78 33L72 41L64 37Z"),
    ]
    :cane => [
      :line(wood, 7, "M30 94L70 26C80 6 52-2 44 18"),
      :line(silver, 8, "M65 35L68 29M31 92L30 94"),
      :line(red, 2.5, "M66 36Q80 42 78 56"),
      :fill(red, "M78 52L85 70H72Z"),
    ]
    :register => [
      :fill(green, "M2 26H98V82H2Z"),
      :fill(paper, "M6 21Q30 14 50 24Q70 14 94 21V76Q70 70 50 79Q30 70 6 76Z"),
      :line(old_paper, 2, "M50 25V77"),
      :line(steel, 1.8, "M13 32H40M13 42H36M13 52H42M13 62H34M58 32H74M58 42H72M58 52H75"),
      :line(red, 1.8, "M80 32l3 3l5-7M80 42l3 3l5-7M80 52l3 3l5-7"),
      :fill(red, "M52 76h7V92l-3.5-4L52 92Z"),
    ]
    :bell => [
      :fill(wood, "M45 44C48 28 36 6 50 5C64 6 52 28 55 44Z"),
      :oval(steel, 55, 88, 7, 7),
      :fill(brass, "M50 40C74 40 64 68 82 80V85H18V80C36 68 26 40 50 40Z"),
      :line(old_brass, 2.5, "M23 77H77M43 42H57"),
      :line(paper, 2.5, "M41 51Q38 58 37 68"),
    ]
    :scissors => [
      :fill(steel, "M26 3Q52 30 62 66L56 68Q34 40 26 3Z"),
      :fill(silver, "M76 3Q48 30 38 66L44 68Q68 40 76 3Z"),
      :line(brass, 5, "M32 66a12 14 0 1 0 .1 0M68 66a12 14 0 1 0 .1 0M38 68L42 63M62 68L58 63"),
      :oval(ink, 50, 49, 2.2, 2.2),
    ]
    :mask => [
      :fill(glass, "M72 42Q64 12 92 4Q96 28 72 42Z"),
      :line(brass, 3, "M12 56L18 95"),
      :fill(
        red,
        "M3 34Q28 30 50 42Q72 30 97 34Q96 72 68 72Q56 70 50 61Q44 70 32 72Q4 72 3 34ZM17 48Q24 64 40 55Q32 43 17 48ZM60 55Q76 64 83 48Q68 43 60 55Z",
      ),
      :line(brass, 2, "M4 34Q28 30 50 42Q72 30 96 34"),
    ]
    :newspaper => [
      :fill(steel, "M12 20L95 17L93 86L10 84Z"),
      :fill("#e2ddcf", "M6 15H89V81H6Z"),
      :fill(ink, "M13 22H82V33H13Z"),
      :fill(steel, "M13 41H43V73H13Z"),
      :fill(ink, "M18 73Q18 60 26 59a6 6 0 1 1 5 0Q38 60 38 73Z"),
      :line(steel, 2, "M50 42H81M50 50H81M50 57H77M50 64H81M50 72H70"),
    ]
    :flag => [
      :fill(red, "M26 12Q44 2 60 14T95 16L86 32L93 38L85 43L89 58Q70 66 54 54T21 54Z"),
      :line(wine, 2, "M56 16L51 48M70 24L67 54"),
      :line(wood, 4.5, "M26 8L15 95"),
      :oval(brass, 26.5, 6, 4, 4),
    ]
  }
}
