// The empty truck, as each view draws it.
import ../drawing/frame { bumper, front_axle, rear_axle }
import ../rules/axles { Weights }
import ../rules/straps { Rail }
import ../rules/truck { Truck }

pub view BodyFromAbove(truck: Truck) {
  (nose, width) = (bumper(truck), truck.width)

  <g aria-hidden="true">
    <rect class="mirror" x={nose + 34} y="-6" width="9" height={width + 12} rx="4"/>
    <rect class="cab" x={nose} y="10" width={-nose - 14} height={width - 20} rx="24"/>
    <path
      class="glass"
      d="M {nose + 36} 24 L {nose + 14} 32 Q {nose + 6} {width / 2} {nose + 14} {width - 32} L {nose + 36} {width - 24} Z"
    />
    <rect class="hold" x="0" y="0" width={truck.length} height={width}/>
    for y in 20..width by 20 {
      <line class="plank" x1="0" x2={truck.length} y1={y} y2={y}/>
    }
    <path class="wall" d="M {truck.length} -3 H -3 V {width + 3} H {truck.length}"/>
    <line class="door" x1={truck.length + 2} x2={truck.length + 2} y1="0" y2={width}/>
    <text class="note" transform="translate({truck.length + 11} {width / 2}) rotate(90)">
      "DOOR"
    </text>
  </g>
}

pub view BodyFromTheSide(truck: Truck, weights: Weights) {
  (nose, floor) = (bumper(truck), truck.height)
  roof = floor - 140

  <g aria-hidden="true">
    <line class="road" x1={nose} x2={truck.length + 20} y1={floor + 88} y2={floor + 88}/>
    <rect
      class="chassis"
      x={nose + 20}
      y={floor + 6}
      width={max(truck.length - 30, rear_axle(truck)) - nose - 20}
      height="20"
    />
    <path
      class="cab"
      d="M -14 {floor + 48} V {roof} H {nose + 46} Q {nose + 28} {roof} {nose + 23} {roof + 18} L {nose} {roof + 96} V {floor + 48} Z"
    />
    <path class="glass" d="M {nose + 36} {roof + 16} h 62 v 62 h -80 Z"/>
    <rect class="lamp" x={nose} y={floor + 6} width="9" height="18" rx="3"/>
    <rect class="hold" x="0" y="0" width={truck.length} height={floor}/>
    for rail in Rail.all {
      <line
        class="rail"
        x1="0"
        x2={truck.length}
        y1={floor - rail.height}
        y2={floor - rail.height}
      />
    }
    <path class="wall" d="M {truck.length} -3 H -3 V {floor + 3} H {truck.length}"/>
    <line class="door" x1={truck.length + 2} x2={truck.length + 2} y1="0" y2={floor}/>
  </g>
  <Wheel x={front_axle(truck)} floor={floor} weight={weights.front} limit={truck.front.limit}/>
  <Wheel x={rear_axle(truck)} floor={floor} weight={weights.rear} limit={truck.rear.limit}/>
}

view Wheel(x: Int, floor: Int, weight: Int, limit: Int) {
  <g class="wheel" class.over={weight > limit} transform="translate({x} {floor + 50})">
    <circle class="tire" r="37"/>
    <circle class="hub" r="18"/>
    <circle class="tire" r="5"/>
    <text y="58">"{weight.with_commas()} kg"</text>
  </g>
}
