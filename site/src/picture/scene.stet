// The whole picture, from back to front.
import ../camera { Frame }
import ../rules/run { Run }
import ./hero_peg { HeroPeg }
import ./rigging { Rope, Supports }

pub view Scene(crossing: Run, frame: Frame) {
  <svg
    class="scene"
    viewBox="{frame.left} {frame.top} {frame.width} {frame.height}"
    preserveAspectRatio="xMidYMid slice"
    role="img"
    aria-label="A wooden peg on a washing line"
  >
    <Supports length={crossing.line.length()} props={crossing.yard.props}/>
    <Rope rope={crossing.line}/>
    <HeroPeg peg={crossing.hero}/>
  </svg>
}
