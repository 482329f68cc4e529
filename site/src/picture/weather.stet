// The storm, which crosses the sky as the time runs out.
import ../camera { Frame }

// These are drawn for a screen that's 1000 wide, with the front of the cloud at the origin.
const cloud_bank = "M-10 -10 a44 44 0 0 1 -30 62 a50 40 0 0 1 -80 30"
  + " a58 40 0 0 1 -100 8 a44 34 0 0 1 -76 -8".repeat(8)
  + " V-10 Z"

// `nearness` goes from 0 at the start of a run to 1 when the rain falls.
pub view StormCloud(frame: Frame, nearness: F64) {
  <g transform="translate({frame.left} {frame.top}) scale({frame.width / 1000.0})">
    <g class="storm" transform="translate({1150.0 * nearness} 0)">
      <path class="far" d={cloud_bank} transform="translate(-40 0) scale(1 1.35)"/>
      <path class="near" d={cloud_bank}/>
    </g>
  </g>
}

// The gloom and the rain lie over the whole picture.
pub view Gloom(nearness: F64, is_raining: Bool) {
  <div class="gloom" style.opacity="{(nearness * nearness).round_to(2)}"></div>
  if is_raining {
    <svg class="rain" aria-hidden="true">
      <pattern id="raindrops" width="110" height="160" patternUnits="userSpaceOnUse">
        <path d="M12 6 v30 M48 70 v38 M76 22 v24 M98 112 v32 M28 122 v22"/>
      </pattern>
      <rect width="100%" height="100%" fill="url(#raindrops)"/>
    </svg>
  }
}
