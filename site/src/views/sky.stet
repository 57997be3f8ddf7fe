// The backdrop above the map.
import ../layouts { Layout }
import ../rules/geometry { land_width, sky_height }

// How much taller the sky is on an upright phone, so that the cord can be larger.
pub var headroom = spare_headroom()

// The signpost's number has to stay on the first screen, so a short phone has less to spare.
fn spare_headroom() -> F64 {
  if Layout.tall_phone.applies() { return 380.0 }
  if Layout.upright_phone.applies() { 160.0 } else { 0.0 }
}

task follow_window {
  loop {
    await Window.wait_for(["resize"])
    @headroom = spare_headroom()
  }
}

pub view Sky() {
  <svg
    class="sky"
    viewBox="0 {0.0 - @headroom} {land_width} {sky_height + @headroom}"
    aria-hidden="true"
  >
    <circle cx="1010" cy="190" r="92" fill="#fff6d650"/>
    <circle cx="1010" cy="190" r="60" fill="#fff3c4"/>
    <Cloud x={230} y={150}/>
    <Cloud x={850} y={110}/>
    <path
      d="M0 290L70 240L190 300L330 262L450 340L540 318L620 350L720 312L800 336L900 256L1010 300L1130 230L1200 270V400H0Z"
      fill="#bfd0d6"
    />
    <Peak x={290} height={0.62}/>
    <Peak x={130} height={1.0}/>
    <Peak x={940} height={0.56}/>
    <Peak x={1095} height={0.92}/>
    <path d="M0 352Q130 322 280 360T580 372T880 362T1200 346V400H0Z" fill="#6f9a62"/>
    <path d="M0 384Q200 356 420 382T820 384T1200 374V400H0Z" fill="#94b76f"/>
  </svg>
}

view Cloud(x: Int, y: Int) {
  <path
    d="M{x} {y}a20 20 0 0 1 24-24a36 36 0 0 1 68-10a24 24 0 0 1 36 14a11 11 0 0 1 8 20Z"
    fill="#ffffffc0"
  />
}

view Peak(x: Int, height: F64) {
  <g transform="translate({x} {sky_height}) scale({height})">
    <path d="M-200 0L0-240L200 0Z" fill="#9db0bd"/>
    <path d="M0-240L200 0H40L-8-90L18-150Z" fill="#8097a9"/>
    <path d="M0-240L62-166L30-180L12-150L-12-182L-34-164L-40-178L-60-168Z" fill="#fffdf7"/>
    <path d="M0-240L62-166L30-180L16-157Z" fill="#dde6ec"/>
  </g>
}
