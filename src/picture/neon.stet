// Neon tubes, and an alphabet bent from them, so that signs look the same whatever fonts there are.
import markup

// Each letter is 6 wide and 10 high, with its top left corner at the origin.
const letters: List<(Char, Text)> = [
  ('A', "M0 10V3A3 3 0 0 1 6 3V10M0 6.5H6"),
  ('B', "M0 0V10H3.3A2.7 2.7 0 0 0 3.3 4.6H0M0 0H3A2.3 2.3 0 0 1 3 4.6"),
  ('C', "M6 2.5A3 3 0 0 0 0 3V7A3 3 0 0 0 6 7.5"),
  ('D', "M0 0V10H2A4 4 0 0 0 6 6V4A4 4 0 0 0 2 0Z"),
  ('E', "M5.8 0H.3V10H5.8M.3 5H4.5"),
  ('F', "M5.8 0H.3V10M.3 5H4.5"),
  ('G', "M6 2.5A3 3 0 0 0 0 3V7A3 3 0 0 0 6 7V5.5H3.5"),
  ('H', "M0 0V10M6 0V10M0 5H6"),
  ('I', "M3 0V10M1 0H5M1 10H5"),
  ('J', "M6 0V7A3 3 0 0 1 0 7"),
  ('K', "M0 0V10M5.5 0L0 6M2 4L6 10"),
  ('L', "M.5 0V10H6"),
  ('M', "M-.3 10V0L3 6L6.3 0V10"),
  ('N', "M0 10V0L6 10V0"),
  ('O', "M0 3A3 3 0 0 1 6 3V7A3 3 0 0 1 0 7Z"),
  ('P', "M0 10V0H3A3 3 0 0 1 3 6H0"),
  ('Q', "M0 3A3 3 0 0 1 6 3V7A3 3 0 0 1 0 7ZM3.5 7.5L6.5 11"),
  ('R', "M0 10V0H3A2.8 2.8 0 0 1 3 5.6H0M3 5.6L6 10"),
  ('S', "M5.7 1.8C5 -.8 .2 -.6 .3 2.5C.4 5.5 6 4.2 6 7.4C6 10.8 .5 10.8 0 8"),
  ('T', "M0 0H6M3 0V10"),
  ('U', "M0 0V7A3 3 0 0 0 6 7V0"),
  ('V', "M0 0L3 10L6 0"),
  ('W', "M-.5 0L1 10L3 4L5 10L6.5 0"),
  ('X', "M0 0L6 10M6 0L0 10"),
  ('Y', "M0 0L3 5.5L6 0M3 5.5V10"),
  ('Z', "M0 0H6L0 10H6"),
  ('0', "M.3 2.7A2.7 2.7 0 0 1 5.7 2.7V7.3A2.7 2.7 0 0 1 .3 7.3Z"),
  ('1', "M1 2.2L3.8 0V10"),
  ('2', "M.2 2.6A2.8 2.8 0 1 1 5.2 4.5L0 10H6"),
  ('3', "M.5 0H5.5L2.6 4A3 3 0 1 1 0 7.8"),
  ('4', "M4.5 10V0L0 7H6.3"),
  ('5', "M5.5 0H1L.6 4.5C7.5 1.5 8 12.5 0 9.3"),
  ('6', "M4.2 0L.4 5.5A3 3 0 1 0 1.5 4.4"),
  ('7', "M0 0H6L2 10"),
  (
    '8',
    "M3 4.5A2.25 2.25 0 0 1 3 0A2.25 2.25 0 0 1 3 4.5A2.75 2.75 0 0 0 3 10A2.75 2.75 0 0 0 3 4.5",
  ),
  ('9', "M1.8 10L5.6 4.5A3 3 0 1 0 4.5 5.6"),
  ('\'', "M3.3 0L2.7 3"),
  (' ', "M0 0"),
]

const letter_pitch = 9

// These go once in the picture's <defs>.
pub fn definitions() -> Html {
  var shapes = List<Html>()
  for (letter, outline) in letters {
    shapes.push("<path id='letter{Int(letter)}' d='{outline}'/>")
  }

  """
    {shapes}
    <filter id='glow' x='-5%' y='-15%' width='110%' height='130%' color-interpolation-filters='sRGB'>
    <feGaussianBlur stdDeviation='11' result='far'/><feGaussianBlur in='SourceGraphic' stdDeviation='3' result='near'/>
    <feMerge><feMergeNode in='far'/><feMergeNode in='far'/><feMergeNode in='near'/><feMergeNode in='SourceGraphic'/></feMerge>
    </filter>
    """
}

pub data Pen { colour: Text, width: F64 = 2.6, is_lit: Bool = true }

// Draws shapes as tubes, with their origin at (x, y). A lit tube has a white core.
pub fn tubes(shapes: Html, x: F64, y: F64, scale: F64, pen: Pen) -> Html {
  width = pen.width / scale
  core: Html = if pen.is_lit {
    "<g stroke='#fff' stroke-opacity='.8' stroke-width='{(width * 0.36).to_fixed(2)}'>{shapes}</g>"
  } else {
    ""
  }

  """
    <g transform='translate({x.to_fixed(1)} {y.to_fixed(1)}) scale({scale.to_fixed(2)})' fill='none'><g stroke='{pen.colour}' stroke-width='{width.to_fixed(2)}'>{shapes}</g>{core}</g>
    """
}

pub fn outline(path: Str, x: Int, y: Int, scale: F64, pen: Pen) -> Html {
  tubes("<path d='{path}'/>", F64(x), F64(y), scale, pen)
}

pub fn text_width(words: Str, height: Int) -> F64 {
  F64((words.size * letter_pitch - 3) * height) / 10.0
}

// Whether the alphabet has all of these characters.
pub fn can_write(words: Str) -> Bool {
  words.upper_ascii().char_list().all(letter => letters.any(((known, _)) => known == letter))
}

// Writes one line of capitals, centred on `middle`.
pub fn text(words: Str, middle: Int, top: Int, height: Int, pen: Pen) -> Html {
  if not can_write(words) { panic("the neon alphabet lacks a letter of a sign") }

  var shapes = List<Html>()
  for at, letter in words.upper_ascii().char_list() {
    shapes.push("<use href='#letter{Int(letter)}' x='{at * letter_pitch}'/>")
  }

  left = F64(middle) - text_width(words, height) / 2.0
  "<g role='img' aria-label='{words}'>{tubes("{shapes}", left, F64(top), F64(height) / 10.0, pen)}</g>"
}
