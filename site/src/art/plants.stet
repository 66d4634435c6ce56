// Drawings of the things that grow.
import ./paint { Ball, Dots, Limb, Line, Oval, Shape }

pub view Bale() {
  <Shape d="M12 38l14-16h62v38L74 76H12Z" fill={paint.yellow}/>
  <Line d="M12 38h62l14-16M74 38v38"/>
  <Line d="M30 75V38l13-15M56 75V38l13-15" color={paint.brown}/>
  <Line d="M17 50h8M36 47h13M38 62h12M61 55h8M17 65h7" color={paint.orange} width={2}/>
}

pub view Core() {
  <Line d="M50 18q0-8 5-12" width={4}/>
  <Shape d="M34 30q14 16 0 32h32q-14-16 0-32Z" fill={paint.cream}/>
  <Shape
    d="M26 30q4-18 24-12 20-6 24 12-24 6-48 0ZM26 62q24-6 48 0-4 18-24 13-20 5-24-13Z"
    fill={paint.red}
  />
  <Line d="M47 43v3M53 47v3"/>
}

pub view Date() {
  <Limb d="M48 74q6-22 2-44" color={paint.wood} width={7}/>
  <Shape
    d="M50 26Q28 22 12 42q-2-26 26-24Q30 10 22 8q22-6 28 10 6-16 28-10-8 2-16 10 28-2 26 24Q72 22 50 26Z"
    fill={paint.green}
  />
  <Oval x={39} y={38} rx={5} ry={8} fill={paint.brown}/>
  <Oval x={62} y={38} rx={5} ry={8} fill={paint.brown}/>
  <Oval x={50} y={36} rx={5} ry={8} fill={paint.orange}/>
}

pub view Hedge() {
  <Shape
    d="M8 76Q2 62 8 52 2 40 10 32q0-16 16-14 10-12 24-4 14-8 24 4 16-2 16 14 8 8 2 20 6 10 0 24Z"
    fill={paint.pine}
  />
  <Line
    d="M20 36q5 6 10 0M44 28q5 6 10 0M68 38q5 6 10 0M32 56q5 6 10 0M58 58q5 6 10 0"
    color={paint.lime}
  />
  <Dots d="M48 45h0M20 60h0M80 58h0" color={paint.pink}/>
}

pub view Kale() {
  <Shape
    d="M44 76Q14 72 16 56 4 46 16 38q-2-14 14-12l20 14 20-14q16-2 14 12 12 8 0 18 2 16-28 20Z"
    fill={paint.pine}
  />
  <Shape
    d="M46 76Q28 60 32 46q-10-10 0-18-2-14 11-13 7-11 14 0 13-1 11 13 10 8 0 18 4 14-14 30Z"
    fill={paint.green}
  />
  <Line d="M50 72V26M50 44l-9-8M50 56l10-9M36 64 22 46M64 64l14-18" color={paint.lime}/>
}

pub view Pea() {
  <Limb d="M50 26q0-14 12-12 6 4 0 8" color={paint.green} width={2}/>
  <Ball x={50} y={50} r={25} fill={paint.lime}/>
  <Line d="M34 46q2-10 12-12" color={paint.white} width={4}/>
}

pub view Pear() {
  <Line d="M50 18q0-8-4-12" width={4}/>
  <Shape d="M52 14q8-12 20-6-6 12-20 6Z" fill={paint.green}/>
  <Shape
    d="M50 16q11 0 13 18 13 12 11 26-3 16-24 16T26 60q-2-14 11-26 2-18 13-18Z"
    fill={paint.lime}
  />
  <Line d="M35 56q0-8 6-13" color={paint.white} width={4}/>
  <Line d="M60 62h0M65 55h0M54 67h0" color={paint.green}/>
}

pub view Sedge() {
  <Shape
    d="M24 76Q22 52 8 38q20 6 28 26-2-26-10-42 18 14 24 42 6-28 24-42-8 16-10 42 8-20 28-26-14 14-16 38Z"
    fill={paint.green}
  />
  <Line d="M44 60 41 20M56 60l4-44" color={paint.pine}/>
  <Limb d="M41 24l-1-12M60 22l1-13" color={paint.brown} width={4}/>
}

pub view Tree() {
  <Shape d="M38 76q6-10 5-28h14q-1 18 5 28Z" fill={paint.wood}/>
  <Shape
    d="M28 54Q8 52 12 34q2-8 10-10 0-18 18-16 12-10 24 0 16 0 15 16 12 6 9 18-4 14-20 12-20 8-40 0Z"
    fill={paint.green}
  />
  <Line d="M26 36q5 6 10 0M46 22q5 6 10 0M58 40q5 6 10 0" color={paint.lime}/>
}
