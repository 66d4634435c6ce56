// The colors and strokes that the drawings share. Each drawing is 100 units square, and keeps above
// y = 78 to leave space for its name.

pub const ink: Literal = "#2b2033"
pub const white: Literal = "#fffaf0"
pub const cream: Literal = "#f6e3b8"
pub const yellow: Literal = "#ffd04d"
pub const orange: Literal = "#f29a45"
pub const red: Literal = "#e5574f"
pub const pink: Literal = "#f7a9b0"
pub const plum: Literal = "#76589e"
pub const violet: Literal = "#8657d6"
pub const blue: Literal = "#3f9fc4"
pub const sky: Literal = "#bfe9f7"
pub const green: Literal = "#55a94f"
pub const lime: Literal = "#a5d65c"
pub const pine: Literal = "#337d4c"
pub const murk: Literal = "#5c8a80"
pub const tan: Literal = "#d9a566"
pub const wood: Literal = "#b4763f"
pub const brown: Literal = "#7d5238"
pub const silver: Literal = "#cdd3df"
pub const gray: Literal = "#9596ab"
pub const slate: Literal = "#565068"

pub view Shape(d: Str, fill: Literal) { <path d={d} fill={fill}/> }

pub view Line(d: Str, color: Literal = ink, width: Int = 3) {
  <path d={d} fill="none" stroke={color} stroke-width={width}/>
}

// A thick line with an outline, such as a leg or a stick.
pub view Limb(d: Str, color: Literal, width: Int = 5) {
  <Line d={d} width={width + 6}/>
  <Line d={d} color={color} width={width}/>
}

pub view Ball(x: Int, y: Int, r: Int, fill: Literal) { <circle cx={x} cy={y} r={r} fill={fill}/> }

pub view Oval(x: Int, y: Int, rx: Int, ry: Int, fill: Literal) {
  <ellipse cx={x} cy={y} rx={rx} ry={ry} fill={fill}/>
}

// A dot at each point that `d` moves to, as in "M40 30h0M60 30h0".
pub view Dots(d: Str, color: Literal = ink) { <Line d={d} color={color} width={5}/> }
