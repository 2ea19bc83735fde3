// The baseboard and the walls. The near walls are cut away, so that the room can be seen.
import ./card { Block, Dimension }
import ./projection { facing_front, level, project }

pub view FarWalls(hour: Int) {
  <defs>
    <pattern
      id="hatch"
      width="5"
      height="5"
      patternUnits="userSpaceOnUse"
      patternTransform="rotate(45)"
    >
      <rect width="5" height="5" fill="white"/>
      <rect width="1.6" height="5" fill="#555"/>
    </pattern>
  </defs>
  <Block at={(-22, -22, -12)} size={(752, 446, 12)}/>
  <Floor hour={hour}/>
  <Block at={(-10, -10, 0)} size={(10, 420, 185)} is_cut={true}/>
  <Block at={(0, -10, 0)} size={(610, 10, 185)} is_cut={true}/>
  <g class="card-stock" transform={facing_front(0)}>
    <path class="score" d="M0 9 H600"/>
    <WindowPanes/>
    <WallClock hour={hour}/>
  </g>
  <Dimension from={project(0, 475, -12)} to={project(600, 475, -12)} label="6000"/>
  <Dimension from={project(600, 475, -12)} to={project(730, 475, -12)} label="1300"/>
  <Dimension from={project(765, 400, -12)} to={project(765, 0, -12)} label="4000"/>
  <Dimension from={project(-22, 440, 0)} to={project(-22, 440, 185)} label="cut at 1850"/>
}

// The patch of moonlight from the window creeps across the floor as the hours pass.
view Floor(hour: Int) {
  live drift = 150 - hour * 17

  <g class="card-stock" transform={level(0)}>
    <rect class="floor" width="600" height="400"/>
    <path class="moonlight" d="M{80 + @drift / 3} 70 h140 l{@drift} 200 h-140 Z"/>
    for board in 1..10 { <path class="floorboard" d="M0 {board * 40} H600"/> }
    <path class="shadow" d="M0 0 H600 V30 H45 V400 H0 Z"/>
  </g>
}

view WindowPanes() {
  <rect class="top" x="72" y="86" width="156" height="88"/>
  <rect class="night-sky" x="78" y="91" width="144" height="78"/>
  for flake in 0..16 {
    <circle
      class="snowflake"
      cx={84 + flake * 53 % 134}
      cy={108 + flake * 37 % 58}
      r="1.2"
      style.animation-delay="{flake * -730}ms"
    />
  }
  <path class="top" d="M124 91 h4 v78 h-4 Z M172 91 h4 v78 h-4 Z M78 142 h144 v4 h-144 Z"/>
}

view WallClock(hour: Int) {
  <g transform="translate(345 143)">
    <circle class="top" r="25"/>
    for tick in 0..12 { <path d="M0 19 v4" transform="rotate({tick * 30})"/> }
    <path class="hand" d="M-1 0 h2 v19 h-2 Z" style.rotate="{hour * -360}deg"/>
    <path
      id="hour-hand"
      class="hand"
      d="M-1.5 -2 h3 v15 h-3 Z"
      style.rotate="{(hour + 7) * -30}deg"
    />
  </g>
}

// The corridor's wall steps down to the doorway.
pub view NearWalls() {
  <Block at={(600, 0, 0)} size={(10, 22, 185)} is_cut={true}/>
  <Block at={(600, 22, 0)} size={(10, 40, 70)} is_cut={true}/>
  <Block at={(600, 62, 0)} size={(10, 248, 20)} is_cut={true}/>
  <g class="card-stock" transform={level(0)}>
    <path class="door-swing" d="M600 310 h-85 a85 85 0 0 0 85 85"/>
  </g>
  <Block at={(0, 400, 0)} size={(610, 10, 10)} is_cut={true}/>
}
