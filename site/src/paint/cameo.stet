// A guest's profile, cut from black paper, in a frame that's 100 units wide and 120 high.
import ./shapes { Shape }

const ink = "#2a1a19"
const frame: List<Shape> = [:oval("#c39a4e", 50, 60, 48, 58), :oval("#ecdcb6", 50, 60, 44, 54)]

const bust = "M34 50C30 24 64 20 66 44L66 49L73 59L67 62L68 66L66 68Q67 78 57 76L56 84Q70 90 73 99Q50 120 25 97Q30 86 40 82Q44 68 34 50Z"

const women: List<Text> = [
  "M36 62Q22 48 33 34A10 10 0 1 1 44 25Q64 20 68 40Z",
  "M14 48L33 36Q30 18 52 18Q64 18 66 30L86 30Q60 46 14 48ZM38 28Q18 28 20 14Q36 12 38 28Z",
  "M28 66Q22 20 52 21Q70 22 70 40L76 46L50 52L42 72Z",
  "M38 70a8 8 0 0 1-8-13a8 8 0 0 1-1-15a9 9 0 0 1 9-14a10 10 0 0 1 18-4a9 9 0 0 1 11 15Z",
]

const men: List<Text> = [
  "M22 44L32 38Q28 14 50 15Q66 15 67 33L79 33Q60 44 22 44Z",
  "M31 46Q24 24 48 23Q66 24 70 34L82 41ZM66 62L72 69L60 70Z",
  "M32 54Q22 28 46 24Q66 22 66 40ZM67 63Q76 80 68 90Q54 86 48 70Z",
]

// `variety` chooses the hat or the hair.
pub fn profile(is_man: Bool, variety: Size) -> List<Shape> {
  styles = if is_man { men } else { women }
  [:fill(ink, bust), :fill(ink, styles[variety % styles.size])]
}

pub fn cameo(is_man: Bool, variety: Size) -> List<Shape> { frame + profile(is_man, variety) }
