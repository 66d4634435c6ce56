// Drawings of the creatures.
import ./paint { Ball, Dots, Limb, Line, Oval, Shape }

pub view Bat() {
  <Shape
    d="M42 34Q24 16 5 28q7 8 5 20 8-6 14 3 8-6 18 3ZM58 34q18-18 37-6-7 8-5 20-8-6-14 3-8-6-18 3Z"
    fill={paint.plum}
  />
  <Shape d="M38 16l9 9h6l9-9q4 14 2 26-2 18-14 18T36 42q-2-12 2-26Z" fill={paint.slate}/>
  <Dots d="M44 36h0M56 36h0" color={paint.yellow}/>
  <Line d="M46 45v3M54 45v3" color={paint.white}/>
}

pub view Bear() {
  <Shape d="M22 76Q16 44 36 40h28q20 4 14 36Z" fill={paint.brown}/>
  <Ball x={30} y={16} r={9} fill={paint.brown}/>
  <Ball x={70} y={16} r={9} fill={paint.brown}/>
  <Oval x={50} y={33} rx={25} ry={22} fill={paint.brown}/>
  <Oval x={50} y={41} rx={12} ry={10} fill={paint.tan}/>
  <Dots d="M40 29h0M60 29h0M49 37h2"/>
  <Line d="M35 22l9 4M65 22l-9 4M45 46q5-4 10 0M38 62v13M62 62v13"/>
  <Line d="M27 71v4M32 71v4M68 71v4M73 71v4" color={paint.white} width={2}/>
}

pub view Bee() {
  <Shape d="M48 32Q30 8 46 8q10 2 6 24Q58 6 70 14q6 8-14 20Z" fill={paint.sky}/>
  <Shape d="M26 42 12 47l14 5Z" fill={paint.ink}/>
  <Oval x={52} y={46} rx={27} ry={18} fill={paint.yellow}/>
  <Line d="M40 32q-5 14 0 28M54 30q-5 16 0 32" width={7}/>
  <Dots d="M69 42h0"/>
  <Line d="M68 52q4 2 7-2M72 33q4-10 11-9"/>
}

pub view Boar() {
  <Limb d="M28 62v11M56 62v11" color={paint.slate}/>
  <Shape
    d="M12 52q-2-16 10-22l2-9 8 5 5-10 7 8 7-8 4 10q18 2 30 20v14q-14 8-34 6-38 4-39-14Z"
    fill={paint.brown}
  />
  <Shape d="M58 34l3-15 9 16Z" fill={paint.slate}/>
  <Oval x={86} y={53} rx={6} ry={9} fill={paint.pink}/>
  <Shape d="M72 60q-8-6-4-18 3 9 10 12Z" fill={paint.white}/>
  <Dots d="M73 42h0"/>
  <Line d="M69 35l9 5"/>
}

pub view Cat() {
  <Limb d="M66 72q22 0 16-24" color={paint.orange}/>
  <Shape d="M30 76q-4-26 12-34h14q16 8 12 34Z" fill={paint.orange}/>
  <Shape d="M28 8l14 9h14l14-9q5 16 2 26-4 15-23 15T26 34q-3-10 2-26Z" fill={paint.orange}/>
  <Line d="M35 30q4 4 8 0M55 30q4 4 8 0M44 39q3 3 5-1 2 4 5 1M44 64v11M54 64v11"/>
  <Line d="M30 37l-12-1M31 41l-11 4M68 37l12-1M67 41l11 4M49 18v6" width={2}/>
}

pub view Deer() {
  <Limb d="M28 56v18M54 56v18" color={paint.tan} width={3}/>
  <Limb d="M64 22 58 6M61 14l-9-2M72 21l7-15M76 13l9-1" color={paint.cream} width={2}/>
  <Shape
    d="M20 42l-6-7q-2 8 3 13 0 14 14 14h20q14 0 16-22l15-2q7-4 1-8-8-10-18-8l-11-2 5 9-4 11H30q-6 0-10 2Z"
    fill={paint.tan}
  />
  <Dots d="M72 28h0M85 33h0"/>
  <Dots d="M30 48h0M39 51h0M47 47h0" color={paint.white}/>
}

pub view Dog() {
  <Limb d="M20 46q-10-6-8-18" color={paint.gray} width={4}/>
  <Limb d="M26 58v15M56 58v15" color={paint.gray} width={6}/>
  <Oval x={41} y={51} rx={25} ry={14} fill={paint.gray}/>
  <Shape
    d="M52 30q0-16 16-16 10 0 13 11l10 2v10l-14 2 10 7q-8 6-20 2-15-2-15-18Z"
    fill={paint.gray}
  />
  <Shape d="M56 14q-12 4-9 24 12 0 15-20Z" fill={paint.slate}/>
  <Limb d="M55 44q6 8 15 7" color={paint.red} width={3}/>
  <Dots d="M73 26h0M90 28h0"/>
  <Line d="M68 19l9 4"/>
  <Line d="M81 39v2M86 38v2" color={paint.white}/>
}

pub view Gnat() {
  <Shape d="M48 36Q22 28 26 14q16-4 24 20 0-26 14-24 8 10-12 26Z" fill={paint.sky}/>
  <Line d="M44 48l-8 10 2 8M51 49v16M57 47l8 9-1 9M72 41l16 7" width={2}/>
  <Oval x={44} y={42} rx={17} ry={7} fill={paint.gray}/>
  <Ball x={66} y={39} r={8} fill={paint.slate}/>
  <Dots d="M68 37h0" color={paint.white}/>
  <Line d="M10 44h6M12 54h8" color={paint.gray}/>
}

pub view Goat() {
  <Limb d="M27 58v15M55 58v15" color={paint.white} width={4}/>
  <Limb d="M66 22q-2-14-15-12" color={paint.tan} width={3}/>
  <Shape d="M74 42l3 14 6-14Z" fill={paint.silver}/>
  <Shape
    d="M18 42l-5-10q8 0 11 6h32l4-9-10 1q4-8 14-9 12-2 16 8l8 7q0 8-10 8l-10-2q0 22-16 22H30q-14 0-12-22Z"
    fill={paint.white}
  />
  <Dots d="M73 30h0"/>
  <Line d="M32 48q3 4 6 0M43 52q3 4 6 0" color={paint.gray} width={2}/>
}

pub view Hare() {
  <Ball x={21} y={62} r={7} fill={paint.white}/>
  <Shape d="M56 32Q40 12 47 4q12 4 16 26 0-24 9-26 7 10-2 28Z" fill={paint.tan}/>
  <Shape d="M24 68q-2-26 26-26l16 6q4 14 2 20 8 2 6 8H32q-8 0-8-8Z" fill={paint.tan}/>
  <Oval x={66} y={40} rx={16} ry={12} fill={paint.tan}/>
  <Dots d="M70 37h0"/>
  <Dots d="M81 42h0" color={paint.pink}/>
  <Line d="M38 56q14-2 13 13h7"/>
}

pub view Hog() {
  <Line d="M17 46q-11 0-8-8 6-3 4 5"/>
  <Limb d="M30 62v11M58 62v11" color={paint.pink} width={6}/>
  <Oval x={48} y={47} rx={32} ry={22} fill={paint.pink}/>
  <Shape d="M56 30l4-15 11 14Z" fill={paint.pink}/>
  <Oval x={81} y={48} rx={8} ry={9} fill={paint.pink}/>
  <Dots d="M68 40h0"/>
  <Line d="M79 47v3M84 47v3M65 55q4 3 8 1" width={2}/>
}

pub view Knee() {
  <Shape d="M22 30 52 9q18-9 27 7 4 8 1 20l-5 24H55q-4-13 0-24L36 52Z" fill={paint.pink}/>
  <Shape d="M4 40 30 21l16 27L8 72H4Z" fill={paint.pine}/>
  <Limb d="M30 22l15 25" color={paint.green} width={6}/>
  <Shape d="M53 54h24v9q18 1 18 13H53Z" fill={paint.brown}/>
  <Line d="M54 61h22" color={paint.tan}/>
  <Line d="M62 15q9 0 10 10M55 36l4-4" width={2}/>
}

pub view Knight() {
  <Limb d="M82 58V8" color={paint.silver} width={4}/>
  <Limb d="M74 52h16" color={paint.yellow} width={3}/>
  <Shape d="M32 76l2-32h32l2 32Z" fill={paint.gray}/>
  <Shape d="M50 14Q48 0 30 6q8 2 10 14Z" fill={paint.red}/>
  <Shape d="M34 46V28q0-15 16-15t16 15v18q-16 6-32 0Z" fill={paint.silver}/>
  <Line d="M40 30h20M50 30v11" width={4}/>
  <Shape d="M14 46h28v14q0 12-14 17-14-5-14-17Z" fill={paint.red}/>
  <Line d="M28 51v19M20 58h16" color={paint.white}/>
}

pub view Mare() {
  <Limb d="M18 42q-9 6-8 22" color={paint.ink} width={3}/>
  <Limb d="M27 56v18M55 56v18" color={paint.wood} width={4}/>
  <Shape
    d="M30 36h20q4-18 16-22l3-8 5 9q10 6 16 18-2 8-10 6l-10-5q0 28-18 28H30q-13 0-13-13t13-13Z"
    fill={paint.wood}
  />
  <Shape d="M66 12Q46 12 43 37l9-1q3-16 14-18Z" fill={paint.ink}/>
  <Dots d="M75 24h0"/>
  <Line d="M85 34h0"/>
}

pub view Mite() {
  <Line d="M22 48 10 54l-3 12M30 56l-9 8-1 11M42 58l-2 8 2 9M52 56l6 9-1 10M24 36l-12-6-6 6M30 28l-6-12-8-1M42 26l1-13-6-5M52 30l8-12 7-1"/>
  <Oval x={38} y={43} rx={21} ry={18} fill={paint.red}/>
  <Line d="M26 39q3-6 10-7" color={paint.pink}/>
  <Shape d="M72 72q-3-9 1-16 8 1 8-7 6-1 5-9l8-8q8 32-22 40Z" fill={paint.lime}/>
  <Line d="M69 76q14-11 20-24" color={paint.pine} width={2}/>
  <Ball x={63} y={44} r={12} fill={paint.red}/>
  <Ball x={64} y={39} r={5} fill={paint.white}/>
  <Line d="M65 39h0M65 50q5 1 8-2"/>
}

pub view Mole() {
  <Shape d="M32 62V40q0-22 18-22t18 22v22Z" fill={paint.slate}/>
  <Shape d="M10 76q6-20 24-18 16 6 32 0 18-2 24 18Z" fill={paint.brown}/>
  <Oval x={50} y={42} rx={7} ry={5} fill={paint.pink}/>
  <Oval x={32} y={57} rx={8} ry={5} fill={paint.pink}/>
  <Oval x={68} y={57} rx={8} ry={5} fill={paint.pink}/>
  <Line d="M39 34h5M56 34h5" color={paint.white} width={2}/>
  <Dots d="M26 70h0M54 69h0M72 70h0" color={paint.tan}/>
}

pub view Rat() {
  <Limb d="M22 66Q4 62 12 44q4-8-2-14" color={paint.pink} width={2}/>
  <Shape d="M18 66q-2-32 30-32 22 0 42 24-8 10-24 12H26Z" fill={paint.gray}/>
  <Ball x={58} y={33} r={10} fill={paint.pink}/>
  <Dots d="M73 51h0" color={paint.red}/>
  <Dots d="M90 58h0"/>
  <Shape d="M78 66v7h5v-9Z" fill={paint.white}/>
  <Line d="M68 44l10 5M32 72h9M58 72h9"/>
}

pub view Seer() {
  <Shape d="M14 76q0-32 26-34h20q26 2 26 34Z" fill={paint.blue}/>
  <Ball x={27} y={39} r={4} fill={paint.yellow}/>
  <Ball x={73} y={39} r={4} fill={paint.yellow}/>
  <Oval x={50} y={31} rx={20} ry={17} fill={paint.tan}/>
  <Shape d="M27 30Q22 4 50 4t23 26Q58 27 50 19q-8 8-23 11Z" fill={paint.plum}/>
  <Ball x={50} y={15} r={5} fill={paint.yellow}/>
  <Line d="M38 34q4 3 8 0M54 34q4 3 8 0"/>
  <Shape d="M37 77l4-8h18l4 8Z" fill={paint.yellow}/>
  <Ball x={50} y={58} r={15} fill={paint.white}/>
  <Line d="M50 55h0" width={8}/>
  <Line d="M50 56v8" width={4}/>
  <Oval x={30} y={61} rx={5} ry={7} fill={paint.tan}/>
  <Oval x={70} y={61} rx={5} ry={7} fill={paint.tan}/>
}

pub view Sole() {
  <Shape d="M24 50 6 36q4 14 0 28Z" fill={paint.wood}/>
  <Oval x={54} y={50} rx={35} ry={25} fill={paint.wood}/>
  <Oval x={56} y={50} rx={32} ry={17} fill={paint.tan}/>
  <Ball x={73} y={44} r={4} fill={paint.white}/>
  <Ball x={76} y={53} r={4} fill={paint.white}/>
  <Line d="M74 44h0M77 53h0M64 41q-5 9 0 18"/>
  <Dots d="M38 48h0M47 55h0M52 44h0" color={paint.orange}/>
}

pub view Troll() {
  <Limb d="M82 70l3-34" color={paint.brown} width={9}/>
  <Shape d="M20 76q-4-36 28-36t28 36Z" fill={paint.slate}/>
  <Shape d="M26 26 12 20q2 16 16 18M70 26l14-6q-2 16-16 18" fill={paint.lime}/>
  <Shape d="M38 16l2-11 7 7 6-9 4 13Z" fill={paint.orange}/>
  <Oval x={48} y={34} rx={24} ry={21} fill={paint.lime}/>
  <Dots d="M39 30h0M57 30h0"/>
  <Oval x={48} y={37} rx={5} ry={6} fill={paint.green}/>
  <Line d="M34 23l9 4M62 23l-9 4M37 47h22"/>
  <Shape d="M35 47l2-8 4 8ZM55 47l4-8 2 8Z" fill={paint.white}/>
}
