// Drawings of landscape, buildings and weather.
import ./paint { Ball, Dots, Limb, Line, Oval, Shape }

pub view Bog() {
  <Shape
    d="M6 30Q4 8 30 8q20-6 40 0 26 0 24 24 4 18 0 36 2 24-24 24-20 4-40 0Q4 92 6 68 2 50 6 30Z"
    fill={paint.murk}
  />
  <Line d="M18 58q8-6 16 0t16 0M52 30q7-6 14 0t14 0" color={paint.lime}/>
  <Ball x={68} y={56} r={6} fill={paint.lime}/>
  <Ball x={79} y={47} r={3} fill={paint.lime}/>
  <Line d="M24 40V20M32 42l3-18"/>
  <Limb d="M24 22v-9M35 26l1-8" color={paint.brown} width={3}/>
}

pub view Door() {
  <Shape d="M14 84V36Q14 0 50 0t36 36v48Z" fill={paint.silver}/>
  <Shape d="M25 84V38q0-27 25-27t25 27v46Z" fill={paint.yellow}/>
  <Shape d="M25 84V38q0-27 25-27l14 7v70Z" fill={paint.red}/>
  <Line d="M38 17v67M51 13v72M14 40h11M75 40h11M14 62h11M75 62h11M24 11l8 8M76 11l-8 8" width={2}/>
  <Ball x={57} y={52} r={3} fill={paint.yellow}/>
}

pub view Gale() {
  <Limb
    d="M10 34h46q14 0 14-12-2-12-14-9M18 48h60q12 0 12 11-2 10-13 7M12 62h34q10 0 9 8"
    color={paint.sky}
    width={4}
  />
  <Shape d="M76 32q6-12 16-6-4 12-16 6Z" fill={paint.green}/>
}

pub view Gate() {
  <Limb d="M27 74V20M42 74V12M58 74V12M73 74V20M12 32h76M12 64h76" color={paint.gray} width={2}/>
  <Shape d="M4 76V18l6-8 7 8v58ZM83 76V18l7-8 6 8v58Z" fill={paint.slate}/>
  <Limb d="M44 44q0-10 6-10t6 10" color={paint.silver} width={2}/>
  <Shape d="M38 44h24v18H38Z" fill={paint.yellow}/>
  <Line d="M50 50v6" width={4}/>
}

pub view Goal() {
  <Shape d="M12 74V22h76v52L76 62H24Z" fill={paint.sky}/>
  <Line
    d="M24 24v38M37 24v38M50 24v38M63 24v38M76 24v38M14 36h72M14 49h72"
    color={paint.gray}
    width={2}
  />
  <Limb d="M12 74V22h76v52" color={paint.white}/>
}

pub view Hail() {
  <Shape
    d="M26 44Q8 44 10 30q2-10 14-10 4-14 22-12 10 0 16 10 26-4 28 14 0 12-16 12Z"
    fill={paint.gray}
  />
  <Ball x={26} y={57} r={5} fill={paint.white}/>
  <Ball x={44} y={66} r={5} fill={paint.white}/>
  <Ball x={57} y={54} r={4} fill={paint.white}/>
  <Ball x={73} y={63} r={5} fill={paint.white}/>
}

pub view Hole() {
  <Oval x={50} y={50} rx={46} ry={42} fill={paint.wood}/>
  <Oval x={50} y={50} rx={36} ry={31} fill={paint.brown}/>
  <Shape d="M16 58q8-20 34-20t34 20Q76 81 50 81T16 58Z" fill={paint.blue}/>
  <Line d="M34 56q8-6 16 0t16 0" color={paint.sky}/>
}

pub view Knoll() {
  <Shape d="M4 76Q20 22 50 22t46 54Z" fill={paint.lime}/>
  <Line d="M26 62l-2-6M31 62l2-6M62 50l-2-6M67 50l2-6M50 22V13" color={paint.pine}/>
  <Ball x={50} y={10} r={5} fill={paint.pink}/>
  <Dots d="M46 42h0M72 66h0M44 66h0" color={paint.white}/>
}

pub view Lair() {
  <Shape d="M4 76l6-32 16-22 26-12 26 14 14 24 4 28Z" fill={paint.gray}/>
  <Shape d="M26 76q0-40 25-40t25 40Z" fill={paint.ink}/>
  <Line d="M26 22l6 12M78 24l-9 10M10 52l10 3" width={2}/>
  <Dots d="M44 57h0M58 57h0" color={paint.yellow}/>
}

pub view Ledge() {
  <Shape d="M6 54v14l14 8h58l16-10V52Z" fill={paint.gray}/>
  <Shape d="M6 54l10-26h66l12 24-16 9H20Z" fill={paint.silver}/>
  <Line d="M20 61v14M78 61v14M56 29l-5 10 7 6M26 46h10" width={2}/>
}

pub view Mere() {
  <Shape d="M3 50Q2 8 42 6q54-6 55 42 1 46-46 47Q4 96 3 50Z" fill={paint.green}/>
  <Shape d="M12 51q0-35 32-36 44-5 44 34 0 36-37 37-39 0-39-35Z" fill={paint.sky}/>
  <Line d="M32 28h26M24 37h14M46 37h8M54 70h18" color={paint.white} width={4}/>
  <Shape d="M38 61l13 5q-6 7-17 6-13-2-12-10t16-8q10 1 14 6Z" fill={paint.lime}/>
  <Shape d="M68 55q-12-1-13-13 6 0 8 3 0-7 5-11 5 4 5 11 2-3 8-3-1 12-13 13Z" fill={paint.pink}/>
}

pub view Moat() {
  <rect x="2" y="2" width="96" height="96" rx="12" fill={paint.gray}/>
  <rect x="12" y="12" width="76" height="76" rx="7" fill={paint.blue}/>
  <Line d="M34 2v10M66 2v10M2 34h10M2 66h10M88 34h10M88 66h10" width={2}/>
  <Line d="M22 34q8-8 16 0t16 0M46 58q8-8 16 0t16 0" color={paint.sky}/>
}

pub view Pier() {
  <Limb d="M20 30v42M80 30v42" color={paint.brown} width={8}/>
  <Shape d="M16 38h68l10 24H6Z" fill={paint.tan}/>
  <Line d="M32 39l-5 22M50 39v22M68 39l5 22" width={2}/>
  <Ball x={50} y={65} r={9} fill={paint.white}/>
  <Ball x={50} y={65} r={3} fill={paint.red}/>
}

pub view Rail() {
  <Limb d="M20 74V32M50 74V32M80 74V32" color={paint.wood} width={6}/>
  <Limb d="M8 34h84M8 56h84" color={paint.tan} width={6}/>
  <Line d="M20 34h0M50 34h0M80 34h0M20 56h0M50 56h0M80 56h0"/>
}

pub view Sea() {
  <rect x="2" y="2" width="96" height="96" rx="22" fill={paint.blue}/>
  <Shape d="M14 62q14 0 20-22 8-22 30-18 14 4 12 16-12-8-17 4-3 18 27 20Z" fill={paint.sky}/>
  <Line d="M46 36q6-9 16-7M18 74q8-6 16 0t16 0 16 0 16 0" color={paint.white}/>
}

pub view Trail() {
  <Shape d="M4 40q24-14 46-4t46-6v34q-24 16-46 6T4 74Z" fill={paint.silver}/>
  <Line
    d="M14 60l7-2M28 48h7M42 59l7 2M58 49l7 1M72 58l7-3M83 44l5-2"
    color={paint.brown}
    width={5}
  />
}
