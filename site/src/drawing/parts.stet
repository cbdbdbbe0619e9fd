// The small things that the picture is made of.
import ../growing/geometry { Curve, Point }
import ./pose { Pose }

// The pose is set as a style, so that CSS can glide a part from one pose to the next.
pub view Posed(pose: Pose, children: view(), ...g) {
  <g
    class="posed"
    style.transform="translate({pose.at.x}px, {pose.at.y}px) rotate({pose.turn}deg) scale({pose.scale})"
    ...
  >
    children()
  </g>
}

fn coordinates(point: Point) -> Text { "{point.x.to_fixed(1)} {point.y.to_fixed(1)}" }

pub fn path_of(curve: Curve) -> Text {
  "M{coordinates(curve.start)}Q{coordinates(curve.bend)} {coordinates(curve.end)}"
}

pub fn path_around(corners: [Point]) -> Text { "M{corners.map(coordinates).join("L")}Z" }

pub view StockPot() {
  <ellipse class="shadow" cy="150" rx="118" ry="11"/>
  <path class="clay" d="M-100 30L-76 142Q0 160 76 142L100 30Z"/>
  <path class="clay-shade" d="M-100 30L-96 50Q-20 72 58 58L46 148L76 142L100 30Z"/>
  <path class="clay-rim" d="M-112 0L-108 34Q0 66 108 34L112 0Z"/>
  <ellipse class="clay-lip" rx="112" ry="20"/>
  <ellipse class="soil" cy="1" rx="101" ry="14"/>
}
