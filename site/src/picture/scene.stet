// The whole picture, from back to front.
import ../camera { Frame }
import ../rules/aim { Aim }
import ../rules/run { Run }
import ../rules/yards { Day }
import ./effects { Robin, Sparks, Streaks }
import ./guide { Guide }
import ./hero_peg { HeroPeg }
import ./laundry { Laundry, Pegs }
import ./rigging { Rope, Supports }
import ./scenery { Scenery }
import ./weather { Gloom, StormCloud }

pub view Scene(crossing: Run, frame: Frame, day: Day, course: Aim?) {
  <svg
    class="scene {day.name}"
    viewBox="{frame.left} {frame.top} {frame.width} {frame.height}"
    preserveAspectRatio="xMidYMid slice"
    role="img"
    aria-label="A wooden peg on a washing line"
  >
    <Scenery camera_x={frame.middle_x()}/>
    <StormCloud frame={frame} nearness={crossing.rain_nearness()}/>
    <Streaks frame={frame} seconds={crossing.seconds()}/>
    <Supports length={crossing.line.length()} props={crossing.yard.props}/>
    <Laundry crossing={crossing}/>
    <Rope rope={crossing.line}/>
    <Pegs crossing={crossing}/>
    if course is some(ahead) { <Guide course={ahead} rope={crossing.line}/> }
    <Sparks crossing={crossing}/>
    <HeroPeg peg={crossing.hero}/>
    <Robin crossing={crossing}/>
  </svg>
  <Gloom nearness={crossing.rain_nearness()} is_raining={crossing.ending == :rained_on}/>
}
