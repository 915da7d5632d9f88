// The drawing of a musician, whose mouth is at (50, 47).
import ../rules/instrument { Instrument }

pub view Figure(instrument: Instrument, is_ready: Bool, is_content: Bool) {
  <svg viewBox="0 0 110 130" aria-hidden="true" class="looks-{Int(instrument) % 4}">
    <path class="navy" d="M36 100h28v26h5v4H52v-22h-4v22H31v-4h5z"/>
    <path class="jacket" d="M31 104V70q0-15 19-15t19 15v34z"/>
    <path class="braid" d="M42 68h16M42 76h16M42 84h16M31 96h38M30 62l8-4M70 62l-8-4"/>
    <Head is_content={is_content}/>
    <g class="held" class.ready={is_ready}><Held instrument={instrument}/></g>
  </svg>
}

view Head(is_content: Bool) {
  <circle class="hair" cx="50" cy="36" r="17"/>
  <circle class="skin" cx="50" cy="40" r="15"/>
  <path class="navy" d="M35 28l-3-14q18-8 36 0l-3 14q-15 5-30 0z"/>
  <path class="braid" d="M35 24h30M50 16v1"/>
  if is_content {
    <path class="face" d="M41 40q3-4 6 0M53 40q3-4 6 0M45 46q5 5 10 0"/>
  } else {
    <path class="face" d="M44 39v2M56 39v2M40 36l6-2M60 36l-6-2M47 48q3-2 6 0"/>
  }
}

// Two arms, which reach to hands at these points.
view Arms(left: (Int, Int), right: (Int, Int)) {
  <path class="sleeve" d="M33 65Q22 86 {left.0} {left.1}M67 65Q80 84 {right.0} {right.1}"/>
  <circle class="skin" cx={left.0} cy={left.1} r="5"/>
  <circle class="skin" cx={right.0} cy={right.1} r="5"/>
}

view Tube(path: Str, width: Int) {
  <path class="tube-edge" d={path} stroke-width={width + 2}/>
  <path class="tube" d={path} stroke-width={width}/>
}

// A flared bell, which opens to the right until `place` turns it.
view Bell(place: Str) {
  <g transform={place}>
    <path class="brass" d="M0-2Q11-2 16-10V10Q11 2 0 2"/>
    <ellipse class="bore" cx="16" rx="2.5" ry="10"/>
  </g>
}

view Held(instrument: Instrument) {
  match instrument {
    :piccolo => {
      <Arms left={(59, 53)} right={(73, 54)}/>
      <path class="wood" d="M45 48l36 3"/>
      <path class="keys" d="M58 49l22 2"/>
    }
    :flute => {
      <Arms left={(64, 54)} right={(85, 56)}/>
      <path class="silver" d="M42 48l60 6"/>
      <path class="keys" d="M62 50l36 3.6"/>
    }
    :clarinet => {
      <Arms left={(51, 69)} right={(63, 80)}/>
      <path class="wood" d="M50 48l12 44l-3 8l10-3l-7-5"/>
      <path class="keys" d="M53 59l8 30"/>
    }
    :cornet => {
      <Arms left={(62, 58)} right={(74, 57)}/>
      <Tube
        path="M51 48h32M64 48h12a5 5 0 0 1 0 10H64a5 5 0 0 1 0-10M65 42v15M70 42v15M75 42v15"
        width={2}
      />
      <Bell place="translate(81 48)"/>
    }
    :horn => {
      <Arms left={(43, 72)} right={(76, 80)}/>
      <Tube path="M50 48l-4 20a15 15 0 1 0 3-6M52 72a9 9 0 1 0 0-1M57 65v13M62 64v15" width={3}/>
      <Bell place="translate(70 82) rotate(15) scale(1.35)"/>
    }
    :alto_sax => {
      <Arms left={(54, 68)} right={(60, 82)}/>
      <Tube path="M50 48l9 3l1 8" width={3}/>
      <Tube path="M60 59l-5 29q0 10 9 8q5-1 7-9" width={7}/>
      <Bell place="translate(69 91) rotate(-58) scale(0.9)"/>
      <path class="keys" d="M60 61l-4 26"/>
    }
    :tenor_sax => {
      <Arms left={(57, 70)} right={(62, 88)}/>
      <Tube path="M50 48q6 2 9-1t5 11" width={3}/>
      <Tube path="M64 58l-8 40q0 12 11 10q6-1 9-12" width={9}/>
      <Bell place="translate(74 101) rotate(-60) scale(1.2)"/>
      <path class="keys" d="M63.5 61l-7 36"/>
    }
    :trombone => {
      <Arms left={(60, 54)} right={(80, 60)}/>
      <Tube path="M51 48l52 10a3.5 3.5 0 0 1-1 7L58 56M80 54v6M62 56l3-15l8 1" width={2}/>
      <Bell place="translate(70 41) rotate(8)"/>
    }
    :euphonium => {
      <Arms left={(45, 78)} right={(76, 80)}/>
      <Tube path="M50 48l8 12M56 64v22M61 64v22M66 64v22" width={2}/>
      <Tube path="M50 68v16q0 12 12 12t12-14l2-26" width={7}/>
      <Bell place="translate(75 64) rotate(-82) scale(1.4)"/>
    }
    :tuba => {
      <Arms left={(39, 82)} right={(82, 86)}/>
      <Tube path="M50 48l6 12M54 64v32M60 62v34M66 64v32" width={3}/>
      <Tube path="M45 70v20q0 16 17 16t16-18l4-42" width={11}/>
      <Bell place="translate(81 58) rotate(-82) scale(2.1)"/>
    }
  }
}
