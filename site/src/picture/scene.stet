// The whole picture, from back to front.
import ../camera { Frame }
import ../rules/aim { Aim }
import ../rules/outing { Outing }
import ./effects { Robin, Sparks, Streaks }
import ./guide { Guide }
import ./hero_peg { HeroPeg }
import ./laundry { Laundry, Pegs }
import ./rigging { Rope, Supports }
import ./scenery { Scenery }
import ./weather { Gloom, StormCloud }

pub view Scene(outing: Outing, frame: Frame, course: Aim?) {
  crossing = outing.crossing()

  // Each weekday and each household has its own sky.
  sky = match outing {
    :weekday(day, _) => day.name
    :saturday(street) => street.garden().household.name
  }

  <svg
    class="scene sky-{sky}"
    viewBox="{frame.left} {frame.top} {frame.width} {frame.height}"
    preserveAspectRatio="xMidYMid slice"
    role="img"
    aria-label="A wooden peg on a washing line"
  >
    <Scenery camera_x={frame.middle_x()}/>
    <StormCloud frame={frame} nearness={outing.rain_nearness()}/>
    <Streaks frame={frame} seconds={crossing.seconds()}/>
    <Supports length={crossing.line.length()} props={crossing.yard.props}/>
    <Laundry crossing={crossing}/>
    <Rope rope={crossing.line}/>
    <Pegs crossing={crossing}/>
    if course is some(ahead) { <Guide course={ahead} rope={crossing.line}/> }
    <Sparks crossing={crossing}/>
    <HeroPeg peg={crossing.hero}/>
    <Robin crossing={crossing}/>
  </svg>
  <Gloom nearness={outing.rain_nearness()} is_raining={outing.is_rained_on()}/>
}
