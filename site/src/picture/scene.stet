// The whole picture, from back to front.
import ../camera { Frame }
import ../rules/run { Run }
import ./hero_peg { HeroPeg }
import ./laundry { Laundry, Pegs }
import ./rigging { Rope, Supports }

pub view Scene(crossing: Run, frame: Frame) {
  <svg
    class="scene"
    viewBox="{frame.left} {frame.top} {frame.width} {frame.height}"
    preserveAspectRatio="xMidYMid slice"
    role="img"
    aria-label="A wooden peg on a washing line"
  >
    <Supports length={crossing.line.length()} props={crossing.yard.props}/>
    <Laundry crossing={crossing}/>
    <Rope rope={crossing.line}/>
    <Pegs crossing={crossing}/>
    <HeroPeg peg={crossing.hero}/>
  </svg>
}
