// The streets, parks and river behind the referrals. They're only decoration.
import ../rules/directory { map_height, map_width }

const river = "M560-20C520 60 610 130 590 220S520 330 545 430 610 560 565 680"

pub view Scenery() {
  <g aria-hidden="true">
    <pattern
      id="blocks"
      width="132"
      height="92"
      patternUnits="userSpaceOnUse"
      patternTransform="rotate(-14)"
    >
      <path class="street" d="M0 2H132M0 48H132M2 0V92M68 0V48M46 48V92M90 48V92"/>
    </pattern>
    <rect class="land" width={map_width} height={map_height}/>
    <rect width={map_width} height={map_height} fill="url(#blocks)"/>
    <path
      class="park"
      d="M790 70C850 20 960 30 980 90V290C930 310 880 260 870 200S750 130 790 70Z"
    />
    <path class="park" d="M230 40C270 10 390 10 410 50S380 115 320 110 200 75 230 40Z"/>
    <path class="park" d="M-20 440C30 410 85 450 75 510S70 640-20 650Z"/>
    <path class="park" d="M815 560C850 510 950 530 980 570V680H840C800 650 795 595 815 560Z"/>
    <path class="bank" d={river}/>
    <path class="river" d={river}/>
  </g>
}
