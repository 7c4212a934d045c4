// What stands in each room. The middle is kept clear for people, and the top for the room's name.
import ../rules/palace { Room }

pub view Furniture(room: Room) {
  <g class="furniture">
    match room {
      :tower => {
        <Cog x={46} y={82} r={15}/> <Cog x={116} y={90} r={12}/> <Cog x={86} y={106} r={10}/>
      }
      :library => {
        <Shelf x={6} y={34}/> <Shelf x={148} y={34}/> <Desk x={24} y={100} width={34}/>
      }
      :study => {
        <Shelf x={6} y={34}/> <Desk x={112} y={99} width={44}/> <Globe/>
      }
      :throne_room => <Throne/>
      :chapel => <Pews/>
      :music_room => <Harpsichord/>
      :gallery => <Paintings/>
      :antechamber => {
        <Bench x={14} y={106}/> <Bench x={108} y={106}/> <Columns y={38}/>
      }
      :mirror_hall => <Mirrors/>
      :cloister => {
        <Pond x={83} y={72} r={24}/> <Columns y={42}/> <Columns y={106}/>
      }
      :laundry => <Washing/>
      :back_stairs => <Steps/>
      :great_hall => {
        <rect class="velvet" x="62" y="34" width="42" height="90"/> <Columns y={38}/> <Columns
          y={106}
        />
      }
      :orangery => for x in [22, 144] {
        <OrangeTree x={x} y={34}/> <OrangeTree x={x} y={104}/>
      }
      :hedge_maze => <path
        class="hedge"
        d="M14 40V14H28M138 14H152V112H108M14 86V112H58V94M34 44V92M56 44H132V92H84M56 66H108"
      />
      :cellar => {
        for y in [44, 74, 104] { <Barrel x={20} y={y}/> } for x in [52, 82, 112] {
          <Barrel x={x} y={108}/>
        }
      }
      :kitchen => { <Range/> <Desk x={84} y={101} width={66}/> }
      :courtyard => {
        <Pond x={83} y={72} r={32}/> for x in [22, 144] { <OrangeTree x={x} y={106}/> }
      }
      :guardroom => {
        <Pikes/> <Bench x={20} y={106}/> <Barrel x={88} y={108}/>
      }
      :stables => <Stalls/>
    }
  </g>
}

view Cog(x: Int, y: Int, r: Int) {
  <circle class="teeth" cx={x} cy={y} r={r} pathLength="20"/>
  <circle class="brass" cx={x} cy={y} r={r - 1}/>
  <circle class="iron" cx={x} cy={y} r="3"/>
}

view Shelf(x: Int, y: Int) {
  <rect class="wood" x={x} y={y} width="12" height="80"/>
  <path class="books" d="M{x + 6} {y + 3}v74"/>
}

view Desk(x: Int, y: Int, width: Int) {
  <rect class="wood" x={x} y={y} width={width} height="18" rx="2"/>
  <path class="linen" d="M{x + 8} {y + 4}l11 -1l1 11l-11 1z"/>
  <circle class="brass" cx={x + width - 8} cy={y + 8} r="3"/>
}

view Globe() {
  <circle class="brass" cx="38" cy="108" r="11"/>
  <circle class="water" cx="38" cy="108" r="8"/>
}

view Throne() {
  <path class="brass" d="M162 36H140Q120 71 140 106H162Z"/>
  <rect class="velvet" x="139" y="59" width="19" height="24" rx="4"/>
  <circle class="teeth" cx="76" cy="71" r="27" pathLength="40"/>
  <Columns y={108}/>
}

view Pews() {
  for y in [62, 82, 102] { <Bench x={14} y={y}/> <Bench x={108} y={y}/> }
  <rect class="linen" x="60" y="35" width="46" height="12"/>
}

view Bench(x: Int, y: Int) {
  <rect class="wood" x={x} y={y} width="44" height="9" rx="2"/>
}

view Harpsichord() {
  <path class="iron" d="M12 116V48Q30 44 32 72Q36 90 50 94V116Z"/>
  <path class="linen" d="M14 109H48V115H14Z"/>
  for x in [84, 110, 136] { <circle class="velvet" cx={x} cy="108" r="8"/> }
}

view Paintings() {
  <rect class="velvet" x="4" y="54" width="158" height="34"/>
  for x in [12, 40, 106, 134] {
    <rect class="brass" x={x} y="102" width="20" height="18"/>
    <rect class="leaves" x={x + 3} y="105" width="14" height="12"/>
  }
}

view Columns(y: Int) {
  for x in [16, 44, 122, 150] { <circle class="stone" cx={x} cy={y} r="6"/> }
}

view Mirrors() {
  for y in [20, 54, 88] {
    <rect class="mirror" x="152" y={y} width="9" height="26" rx="4"/>
  }
  for x in [10, 38, 106] {
    <rect class="mirror" x={x} y="112" width="24" height="9" rx="4"/>
  }
}

view Pond(x: Int, y: Int, r: Int) {
  <circle class="stone" cx={x} cy={y} r={r}/>
  <circle class="water" cx={x} cy={y} r={r - 5}/>
  <circle class="stone" cx={x} cy={y} r="5"/>
}

view Washing() {
  <path class="pole" d="M6 100H160"/>
  for x in [54, 90, 126] { <path class="linen" d="M{x} 98h26v20l-13 -3l-13 3z"/> }
  for y in [44, 78] {
    <circle class="wood" cx="22" cy={y} r="14"/>
    <circle class="water" cx="22" cy={y} r="10"/>
  }
}

view Steps() {
  for step in 0..8 {
    <rect class="wood" x="118" y={36 + step * 10} width="40" height="10"/>
  }
  <Barrel x={22} y={106}/>
}

view OrangeTree(x: Int, y: Int) {
  <g transform="translate({x} {y})">
    <circle class="leaves" r="14"/>
    <path class="fruit" d="M-6 -4h0M5 -6h0M1 5h0M8 3h0M-7 6h0"/>
  </g>
}

view Barrel(x: Int, y: Int) {
  <circle class="wood" cx={x} cy={y} r="12"/>
  <circle class="wood" cx={x} cy={y} r="8"/>
}

view Range() {
  <rect class="iron" x="8" y="98" width="62" height="22" rx="2"/>
  for x in [20, 39, 58] { <circle class="brass" cx={x} cy="109" r="7"/> }
}

view Pikes() {
  for x in [138, 146, 154] {
    <path class="pole" d="M{x} 112V50"/>
    <path class="stone" d="M{x} 38l3 13h-6z"/>
  }
}

view Stalls() {
  <rect class="brass" x="54" y="98" width="108" height="24"/>
  <path class="pole" d="M54 92V124M90 92V124M126 92V124"/>
  for x in [72, 144] {
    <ellipse class="wood" cx={x} cy="112" rx="8" ry="10"/>
    <ellipse class="wood" cx={x} cy="97" rx="4" ry="8"/>
  }
}
