// The number of spells that earns three stars in a room.

// There's always a way out in that many. It's a par only if there's none in fewer.
pub data Target { spells: Int, is_par: Bool }

pub fn Target.name(self) -> Str {
  if @is_par { "par" } else { "best known" }
}

pub fn Target.label(self) -> Text { "{@name()} {@spells}" }

pub const max_stars = 3

pub fn Target.stars_for(self, cast: Int) -> Int {
  // Each spell over the target costs a star, but any way out earns one.
  claim result == max(1, 3 - max(0, cast - @spells))

  if cast <= @spells { 3 } else if cast - 1 == @spells { 2 } else { 1 }
}
