// Drawings of everyday objects.
import ./paint { Ball, Dots, Limb, Line, Oval, Shape }

pub view Bait() {
  <Line d="M54 4v16" width={2}/>
  <Limb d="M54 22v34q0 16-14 16T26 54l6 4" color={paint.silver} width={2}/>
  <Limb d="M38 34q10-12 18-2t0 12 4 12q10 4 16-6" color={paint.pink} width={6}/>
  <Line d="M39 33h0"/>
}

pub view Beer() {
  <Limb d="M68 34q16-2 16 14t-16 14" color={paint.silver} width={4}/>
  <Shape d="M26 26h42v44q0 6-6 6H32q-6 0-6-6Z" fill={paint.orange}/>
  <Shape
    d="M24 32q-10-12 4-16 6-12 18-6 14-6 20 6 14 4 4 16-8 4-14 0-2 14-10 2-12 4-22-2Z"
    fill={paint.white}
  />
  <Line d="M36 46v20M58 44v22" color={paint.yellow} width={4}/>
}

pub view Boat() {
  <Line d="M82 48V16"/>
  <Shape d="M82 16l-18 6 18 7Z" fill={paint.red}/>
  <Shape d="M4 46q46 12 92 0-4 30-28 30H32Q8 76 4 46Z" fill={paint.wood}/>
  <Line d="M11 61q39 9 78 0" color={paint.brown}/>
  <Limb d="M5 46q45 12 90 0" color={paint.tan} width={2}/>
}

pub view Bowl() {
  <Oval x={50} y={44} rx={42} ry={11} fill={paint.cream}/>
  <Shape d="M8 44q42 20 84 0-2 24-26 28v4H34v-4Q10 68 8 44Z" fill={paint.white}/>
  <Line d="M20 58q6 8 12 3 6 8 12 2 6 7 12 0 6 6 12-2 6 5 12-3" color={paint.blue}/>
}

pub view Coal() {
  <Shape d="M14 66l6-26 20-18 26 4 18 20 2 22-18 8H28Z" fill={paint.slate}/>
  <Line d="M20 40l22 8 24-22M42 48l6 27M42 48l42-2" width={2}/>
  <Line d="M30 37l9-8" color={paint.silver}/>
  <Line d="M60 58l7 5 6-5" color={paint.orange}/>
}

pub view Coat() {
  <Shape d="M38 16 20 24 6 58l14 5 8-17-2 30h48l-2-30 8 17 14-5-14-34-18-8Z" fill={paint.red}/>
  <Shape d="M38 16h24l4 12-16 10-16-10Z" fill={paint.cream}/>
  <Line d="M50 38v38M42 17l8 20 8-20M33 60h8"/>
  <Dots d="M57 47h0M57 57h0M57 67h0" color={paint.yellow}/>
}

pub view Cog() {
  <Limb d="M50 18v54M23 45h54M31 26l38 38M69 26 31 64" color={paint.tan} width={8}/>
  <Ball x={50} y={45} r={23} fill={paint.tan}/>
  <Ball x={50} y={45} r={8} fill={paint.brown}/>
}

pub view Gear() {
  <Limb d="M50 16v58M25 30l50 30M75 30 25 60" color={paint.silver} width={9}/>
  <Ball x={50} y={45} r={24} fill={paint.silver}/>
  <Ball x={50} y={45} r={15} fill={paint.gray}/>
  <Ball x={50} y={45} r={5} fill={paint.ink}/>
}

pub view Ghee() {
  <Shape d="M32 26h36q14 8 14 24v14q0 12-12 12H30q-12 0-12-12V50q0-16 14-24Z" fill={paint.sky}/>
  <Shape
    d="M19 43q16-5 31 0t31 0q1 3 1 7v14q0 12-12 12H30q-12 0-12-12V50q0-4 1-7Z"
    fill={paint.yellow}
  />
  <Shape d="M50 49q16 19 0 21-16-2 0-21Z" fill={paint.white}/>
  <Line d="M27 52v12" color={paint.white}/>
  <Shape d="M30 20q-2-11 20-11t20 11l9 12-13-2-7 5-9-5-9 5-7-5-13 2Z" fill={paint.red}/>
  <Line d="M32 21q18 4 36 0" color={paint.cream}/>
}

pub view Hat() {
  <Oval x={50} y={63} rx={38} ry={12} fill={paint.slate}/>
  <Shape d="M30 62 26 18q24-10 48 0l-4 44q-20 8-40 0Z" fill={paint.slate}/>
  <Shape d="M29 48q21 8 42 0l-1 14q-20 8-40 0Z" fill={paint.red}/>
  <Line d="M35 24l1 17" color={paint.gray}/>
}

pub view Key() {
  <Limb d="M40 46h46M70 46v15M83 46v13" color={paint.yellow} width={6}/>
  <Ball x={27} y={46} r={19} fill={paint.yellow}/>
  <Ball x={25} y={46} r={7} fill={paint.cream}/>
}

pub view Kite() {
  <Line d="M44 56q-4 14-16 10T10 72" width={2}/>
  <Shape d="M60 4l22 24-38 30-10-38Z" fill={paint.red}/>
  <Shape d="M60 4l-6 20 28 4ZM54 24 44 58 34 20Z" fill={paint.yellow}/>
  <Shape d="M22 60l12 11V60L22 71Z" fill={paint.sky}/>
}

pub view Light() {
  <Line
    d="M18 40H8M82 40h10M23 18l-7-6M77 18l7-6M23 60l-7 6M77 60l7 6"
    color={paint.yellow}
    width={4}
  />
  <Ball x={50} y={10} r={5} fill={paint.cream}/>
  <Shape d="M34 24h32l-3 36H37Z" fill={paint.yellow}/>
  <Shape d="M30 25l12-11h16l12 11ZM33 60h34v7H33Z" fill={paint.slate}/>
  <Shape d="M50 32q12 18 0 22-12-4 0-22Z" fill={paint.orange}/>
}

pub view Log() {
  <Shape d="M22 38h22l4-12 10 2-2 10h22v36H22Q8 72 8 56t14-18Z" fill={paint.brown}/>
  <Oval x={78} y={56} rx={14} ry={18} fill={paint.tan}/>
  <Oval x={78} y={56} rx={5} ry={8} fill={paint.tan}/>
  <Line d="M20 50h22M34 62h22M50 49h8" color={paint.wood}/>
}

pub view Mail() {
  <Shape d="M14 26h72v48H14Z" fill={paint.white}/>
  <Line d="M14 26l36 28 36-28M14 74l26-27M86 74 60 47"/>
  <Ball x={50} y={53} r={7} fill={paint.red}/>
}

pub view Mat() {
  <Line d="M4 36h92M4 45h92M4 54h92M4 63h92M4 72h92" color={paint.brown} width={2}/>
  <Shape d="M11 30h78v47H11Z" fill={paint.red}/>
  <Shape d="M19 38h62v31H19Z" fill={paint.cream}/>
  <Shape d="M50 43l16 10-16 11-16-11Z" fill={paint.blue}/>
}

pub view Nail() {
  <Oval x={50} y={72} rx={24} ry={6} fill={paint.brown}/>
  <Shape d="M43 20h14v42l-7 11-7-11Z" fill={paint.silver}/>
  <Oval x={50} y={16} rx={22} ry={7} fill={paint.silver}/>
  <Line d="M44 32h7M44 40h7" width={2}/>
}

pub view Note() {
  <Shape d="M22 18l52-6 6 46-14 16-38 4Z" fill={paint.white}/>
  <Shape d="M80 58l-15 2 1 14Z" fill={paint.silver}/>
  <Line
    d="M33 32q5-6 9-1t9-1 12-2M35 45q5-6 9-1t9-1 12-2M37 58q5-6 9-1t8-1"
    color={paint.plum}
    width={2}
  />
}

pub view Pail() {
  <Line d="M22 42Q22 8 50 8t28 34"/>
  <Oval x={50} y={42} rx={29} ry={8} fill={paint.slate}/>
  <Shape d="M21 42q29 14 58 0l-8 31q-21 7-42 0Z" fill={paint.silver}/>
  <Line d="M26 60q24 9 48 0" color={paint.gray}/>
}

pub view Pole() {
  <Oval x={46} y={72} rx={18} ry={6} fill={paint.gray}/>
  <Shape d="M48 14h34l-9 10 9 10H48Z" fill={paint.red}/>
  <Limb d="M46 70V12" color={paint.white}/>
  <Ball x={46} y={8} r={5} fill={paint.yellow}/>
  <Line d="M44 44l4-4M44 56l4-4M44 67l4-4" color={paint.red}/>
}

pub view Roll() {
  <Shape d="M12 58q0-32 38-32t38 32q0 16-38 16T12 58Z" fill={paint.tan}/>
  <Line d="M30 48q2-8 8-12M46 48q2-9 8-14M62 50q2-8 7-12" color={paint.cream} width={5}/>
  <Line d="M22 63q28 9 56 0" color={paint.wood}/>
}

pub view Sail() {
  <Limb d="M30 74V6M22 64h62" color={paint.wood} width={3}/>
  <Shape d="M36 8q38 14 46 50H36q8-24 0-50Z" fill={paint.white}/>
  <Line d="M43 36h27" color={paint.red} width={6}/>
}
