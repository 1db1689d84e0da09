// A dancer's silhouette. She stands at the origin, faces right, and is about 340 units tall.
import browser
import ./point { Point, at, mix }
import ./shapes { Pen, fill_oval }

// An elbow, a wrist and the fingertips, or a knee, an ankle and the toes.
pub data Limb { joint: Point, end: Point, tip: Point }

// The two ends of a hem, and how far it hangs between them.
pub data Skirt { back: Point, front: Point, sag: F64 }

pub data Pose {
  head: Point,
  nod: F64,
  chest: Point,
  hip: Point,
  back_arm: Limb,
  front_arm: Limb,
  back_leg: Limb,
  front_leg: Limb,
  skirt: Skirt,
  size: F64 = 1.0,
  stand: Point = at(0, 0),
}

const profile = "M-17-4C-18-26 14-28 16-8L16-4L21 4L16 6L17 10L15 12Q16 21 8 20L-6 15Q-16 10-17-4Z"

fn Limb.toward(self, other: Limb, share: F64) -> Limb {
  Limb {
    joint: @joint.toward(other.joint, share),
    end: @end.toward(other.end, share),
    tip: @tip.toward(other.tip, share),
  }
}

fn Skirt.toward(self, other: Skirt, share: F64) -> Skirt {
  Skirt {
    back: @back.toward(other.back, share),
    front: @front.toward(other.front, share),
    sag: mix(@sag, other.sag, share),
  }
}

pub fn Pose.toward(self, other: Pose, share: F64) -> Pose {
  Pose {
    head: @head.toward(other.head, share),
    nod: mix(@nod, other.nod, share),
    chest: @chest.toward(other.chest, share),
    hip: @hip.toward(other.hip, share),
    back_arm: @back_arm.toward(other.back_arm, share),
    front_arm: @front_arm.toward(other.front_arm, share),
    back_leg: @back_leg.toward(other.back_leg, share),
    front_leg: @front_leg.toward(other.front_leg, share),
    skirt: @skirt.toward(other.skirt, share),
    size: mix(@size, other.size, share),
    stand: @stand.toward(other.stand, share),
  }
}

// Paints her in the pen's own color.
pub fn paint_body(pen: Pen, pose: Pose) {
  pen.save()
  pen.translate(pose.stand.x, pose.stand.y)
  pen.scale(pose.size, pose.size)
  waist = pose.chest.toward(pose.hip, 0.68)
  back_shoulder = beside(pose.chest, pose.hip, 17)
  front_shoulder = beside(pose.chest, pose.hip, -17)
  paint_taper(pen, pose.chest.toward(pose.hip, 0.16), waist, 21, 20, 14)
  paint_taper(pen, waist, pose.hip, 14, 16, 21)
  paint_taper(pen, back_shoulder, front_shoulder, 8, 13, 8)
  paint_taper(pen, pose.head, pose.chest, 8, 6, 11)
  paint_head(pen, pose)
  paint_arm(pen, back_shoulder, pose.back_arm)
  paint_arm(pen, front_shoulder, pose.front_arm)
  paint_leg(pen, pose.hip, pose.back_leg)
  paint_leg(pen, pose.hip, pose.front_leg)
  paint_skirt(pen, waist, pose.hip, pose.skirt)
  pen.restore()
}

// Returns the point that's `distance` to one side of `from`, square to the line from there to `to`.
fn beside(from: Point, to: Point, distance: F64) -> Point {
  share = distance / max(from.distance_to(to), 0.001)
  at(from.x - (to.y - from.y) * share, from.y + (to.x - from.x) * share)
}

// Paints a rounded bar that has the given radius at its start, its middle and its end.
fn paint_taper(pen: Pen, from: Point, to: Point, start: F64, middle: F64, end: F64) {
  belly = from.toward(to, 0.38)
  pen.begin_path()
  curve(pen, beside(from, to, start), beside(belly, to, middle), beside(to, from, -end))
  curve(pen, beside(to, from, end), beside(belly, to, -middle), beside(from, to, -start))
  pen.fill()
  fill_oval(pen, from.x, from.y, start, start)
  fill_oval(pen, to.x, to.y, end, end)
}

fn curve(pen: Pen, from: Point, control: Point, to: Point) {
  pen.line_to(from.x, from.y)
  pen.quadratic_curve_to(control.x, control.y, to.x, to.y)
}

fn paint_head(pen: Pen, pose: Pose) {
  pen.save()
  pen.translate(pose.head.x, pose.head.y)
  pen.rotate(pose.nod)

  // A child's head is large for her body.
  growth = 1.7 - 0.7 * pose.size
  pen.scale(growth, growth)
  pen.fill(Path2D(profile))
  fill_oval(pen, -19, -16, 10, 10)
  pen.restore()
}

fn paint_arm(pen: Pen, shoulder: Point, arm: Limb) {
  paint_taper(pen, shoulder, arm.joint, 8, 8, 5.2)
  paint_taper(pen, arm.joint, arm.end, 5.2, 6.8, 3.2)
  paint_taper(pen, arm.end, arm.tip, 3.2, 7, 1.3)
}

fn paint_leg(pen: Pen, hip: Point, leg: Limb) {
  paint_taper(pen, hip, leg.joint, 17, 17, 8.5)
  paint_taper(pen, leg.joint, leg.end, 8.5, 13, 4.6)
  paint_taper(pen, leg.end, leg.tip, 5, 9, 3)
}

fn paint_skirt(pen: Pen, waist: Point, hip: Point, skirt: Skirt) {
  middle = skirt.back.toward(skirt.front, 0.5)
  pen.begin_path()
  curve(pen, beside(waist, hip, 14), beside(hip, waist, -36).toward(waist, 0.1), skirt.back)
  curve(pen, skirt.back, beside(middle, skirt.front, skirt.sag), skirt.front)
  curve(pen, skirt.front, beside(hip, waist, 36).toward(waist, 0.1), beside(waist, hip, -14))
  pen.fill()
}
