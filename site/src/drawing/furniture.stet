// What's in the cloakroom, drawn from the back to the front.
import ./card { Block, Shadow, Tub }
import ./projection { facing_front, facing_side, level, perch }

pub view Furniture(is_radiator_hot: Bool) {
  <Block at={(66, 0, 78)} size={(168, 28, 6)}/>
  <Radiator is_hot={is_radiator_hot}/>
  <Cubbies/>
  <Pegs/>
  <Seat x={95} y={175} size={(140, 42, 38)}/>
  <Seat x={358} y={146} size={(54, 48, 44)}/>
  <Trunk/>
  <Seat x={25} y={342} size={(140, 40, 30)}/>
  <Boots/>
  <Basket/>
  <Tub rim={projection.bin} radius={25} height={40}/>
}

view Radiator(is_hot: Bool) {
  <Shadow x={258} y={4} size={(176, 22, 60)}/>
  <Block at={(246, 10, 0)} size={(5, 5, 22)}/>
  <Block at={(246, 10, 18)} size={(14, 5, 5)}/>
  for fin in 0..12 {
    <Block at={(258.0 + F64(fin) * 15.0, 4, 8)} size={(9, 22, 68)}/>
  }
  if is_hot {
    <g id="heat" transform={facing_front(8)}>
      for wisp in 0..7 {
        <path
          class="wisp"
          d="M{268 + wisp * 25} 80 q6 6 0 12 t0 12"
          style.animation-delay="{wisp * -900}ms"
        />
      }
    </g>
  }
}

view Cubbies() {
  <Shadow x={458} y={0} size={(112, 44, 60)}/>
  <Block at={(458, 0, 0)} size={(136, 44, 84)}/>
  <g class="card-stock" transform={facing_front(44)}>
    for hole in 0..8 {
      (x, z) = (462 + hole % 4 * 33, 5 + hole / 4 * 39)
      <rect class="recess" x={x} y={z} width="29" height="35"/>
      <path class="front" d="M{x} {z} h29 v17 h-18 Z"/>
    }
  </g>
}

view Pegs() {
  <g class="card-stock" transform={facing_side(1)}>
    <path class="shadow" d="M140 116 h150 l10 -34 h-150 Z"/>
    <rect class="front" x="140" y="76" width="150" height="10"/>
  </g>
  for peg in 0..5 {
    <Block at={(1, 152.0 + F64(peg) * 31.0, 79)} size={(12, 4, 4)}/>
  }
  <g class="card-stock" transform={facing_side(8)}>
    <path
      class="top"
      d="M272 82 h12 l3 -9 13 -6 7 -34 -8 -2 -4 22 2 -42 h-38 l2 42 -4 -22 -8 2 7 34 13 6 Z"
    />
    <path class="score" d="M269 73 l9 -8 9 8 M278 65 V11"/>
  </g>
  <Block at={(0, 140, 117)} size={(26, 150, 5)}/>
}

// A slatted top on four legs, which does for the bench, the stool and the boot rack.
view Seat(x: F64, y: F64, size: card.Triple) {
  <g>
    (width, depth, height) = size
    <Shadow x={x} y={y} size={size}/>
    for leg in 0..4 {
      (across, forward) = (F64(leg % 2) * (width - 11.0), F64(leg / 2) * (depth - 9.0))
      <Block at={(x + 3.0 + across, y + 2.0 + forward, 0)} size={(5, 5, height - 5.0)}/>
    }
    <Block at={(x, y, height - 5.0)} size={(width, depth, 5)}/>
    <g class="card-stock" transform={level(height)}>
      <path class="score" d="M{x} {y + depth / 3.0} h{width} m0 {depth / 3.0} h{-width}"/>
    </g>
  </g>
}

view Trunk() {
  <Shadow x={505} y={198} size={(74, 54, 40)}/>
  <Block at={(507, 200, 0)} size={(72, 50, 34)}/>
  <Block at={(505, 198, 34)} size={(76, 54, 10)}/>
  <Block at={(538, 252, 26)} size={(10, 2, 13)}/>
}

view Boots() {
  for boot in 0..2 {
    <g class="card-stock" transform={facing_front(372.0 + F64(boot) * 16.0)}>
      <path class="top" d="M{178 + boot * 16} 0 v32 h14 v-21 q15 -2 14 -11 Z m0 4 h27 m-27 23 h14"/>
    </g>
  }
}

view Basket() {
  <Tub rim={perch(:basket)} radius={44} height={22}/>
  <g class="needles" transform="translate({perch(:basket).text()})">
    <path d="M-28 6 L-52 -44 M-34 4 L-38 -52"/>
    <circle cx="-52" cy="-44" r="3.5"/>
    <circle cx="-38" cy="-52" r="3.5"/>
  </g>
}
