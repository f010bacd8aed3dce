// How each thing is drawn, which is the same on the chart's map and in its key. It's all done with
// attributes, so that a group keeps its looks when it's lifted into another drawing.
import markup
import unicode
import ./arrows { Style, Warmth }
import ./layout
import ./lines { Head, Point, path_of, path_of_head, units }

pub const paper: Literal = "#fbf6e9"
pub const black: Literal = "#26221c"
pub const sand: Literal = "#e6d5a8"
pub const coastline: Literal = "#5c4b2e"
pub const typeface: Literal = "'Iowan Old Style', Palatino, Georgia, 'Liberation Serif', serif"

// In gray, a warm arrow is dark, a cold one is dashed, and any other is pale with an open head.
table color_of(warmth: Warmth) -> Literal {
  :warm  => "#b01e14"
  :usual => "#7f8588"
  :cold  => "#1f5cb0"
}

pub fn current(style: Style, line: [Point], head: Head?) -> Html {
  (color, width) = (color_of(style.warmth), style.weight.width)
  dashes = if style.warmth == :cold {
    "{(7 + width).to_fixed(1)} {(4 + width / 3).to_fixed(1)}"
  } else {
    "none"
  }

  var shapes: Html = "<path class='line' d='{path_of(line)}' stroke-dasharray='{dashes}'/>"
  if head is some(corners) {
    shapes.add(
      if style.warmth == :usual {
        "<path class='head' d='{path_of_head(corners, "")}' stroke-linecap='round' stroke-width='{min(width, 3.6).to_fixed(1)}'/>"
      } else {
        "<path class='head' d='{path_of_head(corners, "Z")}' fill='{color}' stroke='none'/>"
      }
    )
  }

  "<g class='arrow' fill='none' stroke='{color}' stroke-width='{width.to_fixed(1)}' stroke-linejoin='round'>{shapes}</g>\n"
}

// The way out is a double line and the way home is a row of dots, so that even in gray neither
// looks like a current. Neither is so wide as to touch the coast.
pub table Way | color: Literal | width: Literal | dashes: Literal {
  out         | "#26221c"      | "5"            | "none"
  home        | "#14603f"      | "5"            | "0.1 9"
}

pub fn passage(way: Way, line: [Point], heads: [Head]) -> Html {
  barbs = heads.map(corners => path_of_head(corners, "Z")).join("")
  core: Html = if way == :out {
    "<path d='{path_of(line)}' fill='none' stroke='{paper}' stroke-width='1.8'/>"
  } else {
    ""
  }

  """
    <g class='{way.name}' stroke='{way.color}' stroke-linecap='round' stroke-linejoin='round'>
    <path class='line' d='{path_of(line)}' fill='none' stroke-width='{way.width}' stroke-dasharray='{way.dashes}'/>{core}
    <path class='head' d='{barbs}' fill='{if way == :out { way.color } else { paper }}' stroke-width='2'/>
    </g>

    """
}

pub fn harbor(at: Point) -> Html {
  "<circle class='harbor' cx='{units(at.x)}' cy='{units(at.y)}' r='6.5' fill='{black}' stroke='{paper}' stroke-width='2.5'/>"
}

pub fn landing(at: Point) -> Html {
  "<circle class='landing' cx='{units(at.x)}' cy='{units(at.y)}' r='11' fill='none' stroke='{black}' stroke-width='2.2'/><circle cx='{units(at.x)}' cy='{units(at.y)}' r='3.5' fill='{black}'/>"
}

// A band that's `height` deep, with slanting lines across it.
pub fn ice(x: Int, y: Int, width: Int, height: Int) -> Html {
  hatching =
    List.filled_by((width - height) / 8 + 1, k => "M{x + k * 8} {y + height}l{height} {-height}")
  """
    <rect x='{x}' y='{y}' width='{width}' height='{height}' fill='#fff' stroke='#5d7482' stroke-width='1.4'/>
    <path d='{hatching.join("")}' stroke='#9db4c0' stroke-width='1.2'/>
    """
}

// The reader's fonts can't be measured from here, so this errs on the wide side.
pub fn ems_in(text: Str) -> F32 {
  var ems: F32 = 0
  for character in unicode.graphemes(text) {
    ems += if unicode.display_width(character) > 1 {
      1.25
    } else if "MWmw@%".contains(character) or character.size > 2 {
      1
    } else if unicode.lower(character) == character {
      0.58
    } else {
      0.8
    }
  }

  ems
}

// The size of type at which some text is no wider than the map, up to a limit.
pub fn size_to_fit(text: Str, most: F32) -> Text {
  min(layout.widest_line / ems_in(text), most).to_fixed(0)
}
