// What the player can't change: each century's sky, landmark and houses, and the rain.
import markup
import /src/cast { Century }
import ./shopfront { ground }

table Style | wall: Str | roof: Str | trim: Str {
  thatch    | "#2a2130" | "#453628" | "#17121d"
  timber    | "#3a3346" | "#2b1d2c" | "#15101c"
  gable     | "#2c2444" | "#352a52" | "#50467a"
  brick     | "#351f30" | "#1c1a30" | "#20131f"
  concrete  | "#242a42" | "#1a1f33" | "#394263"
  dome      | "#182c42" | "#17405a" | "#2d6584"
}

table style_of(century: Century) -> Style {
  11..=13 => :thatch
  14..=16 => :timber
  17..=18 => :gable
  19..=20 => :brick
  21      => :concrete
  else    => :dome
}

// The glow on the horizon.
table haze(century: Century) -> Str {
  11   => "#1d6b68"
  12   => "#27527f"
  13   => "#443f8c"
  14   => "#44603f"
  15   => "#67397f"
  16   => "#2c5788"
  17   => "#8a4038"
  18   => "#5a4a94"
  19   => "#74573c"
  20   => "#86345f"
  21   => "#5d35a0"
  22   => "#1f6890"
  else => "#227a6c"
}

// A silhouette behind the tram stop, 200 wide, that stands on y = 0.
table landmark(century: Century) -> Str {
  // A longship, an abbey, a castle and a cathedral.
  11   => "M30 0Q0 -30 12 -78Q2 -92 22 -94L34 -84L24 -80Q22 -42 50 -36H98V-56H52Q62 -100 52 -150H98V-172H103V-150H150Q160 -100 150 -56H103V-36H152Q186 -42 178 -88Q206 -40 172 0Z"
  12   => "M10 0V-70L45 -100L80 -70V-130L103 -158V-168H96V-173H103V-182H108V-173H115V-168H108V-158L130 -130V-80H170L192 -55V0ZM98 -100H112V-118Q105 -130 98 -118Z"
  13   => "M10 0V-140H22V-128H34V-140H46V-128H58V-140H70V-85H84V-97H98V-85H112V-97H126V-160H138V-148H152V-195L180 -186L156 -177V-160H164V-148H176V-160H188V0ZM78 0H118V-36Q98 -64 78 -36Z"
  14   => "M20 0V-110L44 -190L68 -110V-90L100 -128L132 -90V-110L156 -190L180 -110V0ZM86 -72a14 14 0 1 0 28 0a14 14 0 1 0 -28 0"
  // A windmill, a galleon, a dome and a balloon.
  15   => "M62 0L82 -104L48 -56L34 -72L94 -122L44 -172L60 -186L101 -128L152 -184L166 -168L108 -120L162 -66L146 -52L118 -102L138 0Z"
  16   => "M36 0L6 -62L56 -44H62V-58H38Q48 -90 40 -124H62V-146H66V-124H84Q92 -90 86 -58H66V-44H116V-66H94Q104 -110 94 -156H116V-192L142 -184L120 -177V-156H148Q160 -110 148 -66H120V-44H156V-66H194L174 0Z"
  17   => "M10 0V-62H46V-104H52Q54 -152 92 -160V-176L100 -196L108 -176V-160Q146 -152 148 -104H154V-62H190V0ZM62 -66H70V-96H62ZM84 -66H92V-96H84ZM108 -66H116V-96H108ZM130 -66H138V-96H130Z"
  18   => "M0 0V-24Q90 -58 200 -18V0ZM106 -62L104 -78H108L100 -100C44 -150 76 -198 116 -198S188 -150 132 -100L124 -78H128L126 -62ZM110 -79H122L127 -98H105Z"
  // A mill, a television tower, offices, a rocket and a visitor.
  19   => "M6 0V-60L36 -82V-60L44 -66L48 -186H62L66 -82V-60L96 -82V-60L104 -66L108 -156H120L124 -80V-60L156 -82V-60L166 -66L168 -128H178L182 -60H194V0Z"
  20   => "M10 0V-84H62V-40H90L96 -122Q72 -138 97 -156L100 -200L103 -156Q128 -138 104 -122L110 -56H134V-106H188V0Z"
  21   => "M4 0V-110H44V-40H50L82 -200L112 -40H118Q106 -120 140 -166Q172 -120 162 -70H196V0Z"
  22   => "M40 0L48 -44L72 -70Q62 -150 94 -200Q126 -150 116 -70L140 -44L146 -10H156V-120H126V-126H156V-160H170V0ZM84 -136a10 10 0 1 0 20 0a10 10 0 1 0 -20 0"
  else => "M4 -140Q30 -158 66 -162Q100 -208 134 -162Q170 -158 196 -140Q100 -108 4 -140ZM84 -118H88L52 0H44ZM98 -116H102L104 0H96ZM112 -118H116L156 0H148Z"
}

// Everything behind the houses.
pub fn sky(century: Century, width: Int) -> Html {
  """
    <linearGradient id='sky{century}' x2='0' y2='1'><stop stop-color='#090820'/><stop offset='1' stop-color='{haze(century)}'/></linearGradient>
    <rect width='{width}' height='{ground}' fill='url(#sky{century})'/>
    <path transform='translate(14 {ground})' d='{landmark(century)}' fill='#100d26' fill-rule='evenodd'/>
    """
}

// The house on one lot, with the same origin as its shopfront. Neighbours differ in height.
pub fn house(century: Century, at: Size, is_lived_in: Bool) -> Html {
  style = style_of(century)
  eaves = 84 + (at * 7 + century * 3) % 4 * 6
  pane = if is_lived_in { "#e0a75a" } else { "#0e0c20" }
  (roof, details) = roofline(style)
  """
    <rect x='5' y='{eaves}' width='210' height='{ground - eaves}' fill='{style.wall}'/>
    <g transform='translate(0 {eaves})'><path d='{roof}' fill='{style.roof}'/><path d='{details}' fill='none' stroke='{style.trim}' stroke-width='3'/></g>
    <path d='{windows(style)}' fill='{pane}' fill-opacity='.75' stroke='{style.trim}' stroke-width='2.5'/>
    """
}

// The roof, and the lines drawn over it and the wall, with the eaves at y = 0.
table roofline(style: Style) -> (Str, Str) {
  :thatch   => ("M-2 12Q40 -40 110 -62Q180 -40 222 12Q110 -14 -2 12Z", "M92 -76L128 -46M128 -76L92 -46M40 -4L58 -26M72 -8L84 -36M148 -8L136 -36M180 -4L162 -26")
  :timber   => ("M-2 4L56 -62L110 -6L164 -62L222 4Z", "M0 2L56 -62L110 -6L164 -62L220 2ZM56 -62V2M164 -62V2M30 -26H84M136 -26H190M7 2V70M72 2V70M148 2V70M213 2V70M7 2L30 22M213 2L190 22")
  :gable    => ("M5 0V-12Q44 -12 44 -36Q80 -34 80 -60Q110 -84 140 -60Q140 -34 176 -36Q176 -12 215 -12V0Z", "M5 -12Q44 -12 44 -36Q80 -34 80 -60Q110 -84 140 -60Q140 -34 176 -36Q176 -12 215 -12M6 0H214M100 -36a10 10 0 1 0 20 0a10 10 0 1 0 -20 0")
  :brick    => ("M0 0L20 -38H30V-58H34V-68H42V-58H48V-68H56V-58H60V-38H164V-54H170V-64H178V-54H184V-38H200L220 0Z", "M5 4H215M5 14H66M154 14H215M30 4V14M52 4V14M168 4V14M190 4V14")
  :concrete => ("M5 0V-34H130V-52H180V-34H215V0Z", "M6 0H214M6 -34H214M44 -34V-70M30 -62H58M35 -52H53M20 -17H50M70 -17H100M120 -17H150M170 -17H200M186 -52Q188 -38 204 -42Z")
  :dome     => ("M5 0Q10 -62 110 -62T215 0Z", "M5 0Q10 -62 110 -62T215 0ZM60 0Q62 -56 110 -62Q158 -56 160 0M110 0V-78M18 -30H202")
}

table windows(style: Style) -> Str {
  :thatch                     => "M34 148V130Q44 116 54 130V148ZM166 148V130Q176 116 186 130V148Z"
  :dome                       => "M26 132a16 16 0 1 0 32 0a16 16 0 1 0 -32 0M162 132a16 16 0 1 0 32 0a16 16 0 1 0 -32 0"
  :concrete                   => "M18 116H68V146H18ZM152 116H202V146H152Z"
  :timber or :gable or :brick => "M28 118H58V150H28ZM43 118V150M28 134H58M162 118H192V150H162ZM177 118V150M162 134H192"
}

// These go once in the picture's <defs>.
pub const definitions: Html = """
  <filter id='ripple' x='0' y='0' width='100%' height='100%' color-interpolation-filters='sRGB'>
  <feTurbulence type='fractalNoise' baseFrequency='.012 .11' numOctaves='2' seed='4' result='waves'/>
  <feGaussianBlur in='SourceGraphic' stdDeviation='2 7'/>
  <feDisplacementMap in2='waves' scale='34' xChannelSelector='R' yChannelSelector='G'/>
  <feComponentTransfer><feFuncA type='linear' slope='1.7'/></feComponentTransfer>
  </filter>
  <pattern id='rain' width='173' height='157' patternUnits='userSpaceOnUse' patternTransform='rotate(13)'>
  <path d='M8 10v26M31 92v34M52 41v18M70 122v24M88 4v32M104 70v22M125 116v30M141 28v26M163 78v32M19 58v14M116 20v12M60 80v12' stroke='#bcd0ff' stroke-opacity='.24'/>
  </pattern>
  <pattern id='splashes' width='311' height='113' patternUnits='userSpaceOnUse'>
  <g fill='none' stroke='#bcd0ff' stroke-opacity='.18'><ellipse cx='40' cy='22' rx='13' ry='2.5'/><ellipse cx='170' cy='58' rx='18' ry='3.5'/><ellipse cx='170' cy='58' rx='7' ry='1.2'/><ellipse cx='268' cy='14' rx='9' ry='2'/><ellipse cx='92' cy='96' rx='11' ry='2.2'/></g>
  </pattern>
  """

// The wet road, which mirrors the group `lights{century}`.
pub fn road(century: Century, width: Int, bottom: Int) -> Html {
  kerb = ground + 10
  """
    <rect y='{ground}' width='{width}' height='{bottom - ground}' fill='#0b0a1c'/>
    <rect y='{ground}' width='{width}' height='{bottom - ground}' fill='{haze(century)}' opacity='.14'/>
    <g filter='url(#ripple)' opacity='.8'><use href='#lights{century}' transform='translate(0 {kerb + ground * 7 / 10 - 8}) scale(1 -.7)'/></g>
    <rect y='{ground}' width='{width}' height='10' fill='#272342'/>
    <rect y='{kerb}' width='{width}' height='{bottom - kerb}' fill='url(#splashes)'/>
    """
}

pub fn rain(width: Int, height: Int) -> Html {
  "<rect width='{width}' height='{height}' fill='url(#rain)' pointer-events='none'/>"
}
