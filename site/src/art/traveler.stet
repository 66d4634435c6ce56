import ./paint { Ball, Dots, Limb, Line, Oval, Shape }

pub view Traveler() {
  <circle cx="81" cy="20" r="14" fill={paint.yellow} stroke="none" opacity="0.4"/>
  <Line d="M40 76v8M58 76v8" width={8}/>
  <Line d="M78 84 81 26" color={paint.brown} width={5}/>
  <Ball x={81} y={20} r={7} fill={paint.yellow}/>
  <Shape d="M25 78Q28 52 38 42H62Q72 52 74 78 50 84 25 78Z" fill={paint.violet}/>
  <Shape
    d="M29 32Q28 10 48 9 38 2 28 6 44-8 62 8 72 18 71 33 68 50 50 50T29 32Z"
    fill={paint.violet}
  />
  <Oval x={52} y={32} rx={14} ry={12} fill={paint.cream}/>
  <Line d="M47 31v2M58 31v2" width={4}/>
  <Shape d="M35 48Q50 56 66 47L64 54Q54 60 45 57L42 68 34 65Z" fill={paint.red}/>
  <Ball x={78} y={58} r={5} fill={paint.cream}/>
}
