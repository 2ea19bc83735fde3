// The pieces that the model is cut from.
import ./projection { Point, facing_front, facing_side, level, project }

pub type Triple = (F64, F64, F64)

// `at` is the block's far, left, bottom corner. A block that `is_cut` has a hatched top.
pub view Block(at: Triple, size: Triple, is_cut: Bool = false) {
  <g class="card-stock">
    (x, y, z) = at
    (width, depth, height) = size
    <rect
      class="front"
      transform={facing_front(y + depth)}
      x={x}
      y={z}
      width={width}
      height={height}
    />
    <rect
      class="flank"
      transform={facing_side(x + width)}
      x={y}
      y={z}
      width={depth}
      height={height}
    />
    <rect
      class="top"
      class.cut={is_cut}
      transform={level(z + height)}
      x={x}
      y={y}
      width={width}
      height={depth}
    />
  </g>
}

// What something of this size, standing at x and y, casts on the floor.
pub view Shadow(x: F64, y: F64, size: Triple) {
  <g transform={level(0)}>
    (width, depth, height) = size
    <path
      class="shadow"
      d="M{x} {y} h{width} l{height * 0.5} {height * 0.3} v{depth} h{-width} l{height * -0.5} {height * -0.3} Z"
    />
  </g>
}

// A round tub, with the middle of its rim at `rim`.
pub view Tub(rim: Point, radius: F64, height: F64) {
  live base = radius * 0.8

  <g class="card-stock" transform="translate({rim.text()})">
    <ellipse class="shadow" cx="10" cy={height + 5.0} rx={radius} ry={radius * 0.45}/>
    <path
      class="front"
      d="M{-radius} 0 L{-@base} {height} a{@base} {@base * 0.45} 0 0 0 {@base * 2.0} 0 L{radius} 0 Z"
    />
    for fold in -3..=3 {
      (across, down) = ((F64(fold) * 0.39).sin(), (F64(fold) * 0.39).cos() * 0.45)
      <path
        class="score"
        d="M{radius * across} {radius * down} L{@base * across} {height + @base * down}"
      />
    }
    <ellipse class="top" rx={radius} ry={radius * 0.45}/>
    <ellipse class="flank" rx={radius - 3.0} ry={radius * 0.45 - 2.0}/>
  </g>
}

// A dimension line, with a slash at each end and its measurement along it.
pub view Dimension(from: Point, to: Point, label: Str, ...g) {
  live degrees = ((to.y - from.y) / (to.x - from.x)).atan().to_degrees()

  <g ...>
    <path class="dimension" d="M{from.text()} m-4 4 l8 -8 m-4 4 L{to.text()} m-4 4 l8 -8"/>
    <text
      class="measurement"
      y="-6"
      transform="translate({from.toward(to, 0.5).text()}) rotate({@degrees})"
    >
      {label}
    </text>
  </g>
}
