// The number of spells that earns three stars in a room.

// There's always a way out in that many. It's a par only if there's none in fewer.
pub data Target { spells: Int, is_par: Bool }

pub fn Target.name(self) -> Str {
  if @is_par { "par" } else { "best known" }
}

pub fn Target.label(self) -> Text { "{@name()} {@spells}" }
