// The hills, inns and woods, each drawn around the middle of its field.
import ../rules/board { Board, cells }
import ../rules/geometry { move_to }
import ../rules/growth { Sight, sight }

pub view Scenery(land: Board) {
  for cell in cells key cell.index() {
    seen = sight(land, cell) else continue

    // Small shifts and flips keep the scenery from standing in rows.
    (dx, dy) = (cell.index() * 7 % 11 - 5, cell.index() * 5 % 13 - 6)
    height = [1.0, 0.86, 0.93][cell.column % 3]
    flip = if cell.index() % 5 < 2 and seen != :mountain { -1 } else { 1 }
    <g transform="{move_to(cell)} translate({dx} {dy}) scale({flip} {height})">
      <Picture seen={seen} key={seen.name}/>
    </g>
  }
}

view Picture(seen: Sight) {
  <g class="sight {seen.name}">
    match seen {
      :flowers => <Flowers/>
      :sheep => {
        <Sheep x={-14} y={-8}/>
        <Sheep x={14} y={16}/>
      }
      :pine => <Pine x={6} y={20}/>
      :forest => {
        <Pine x={2} y={4}/>
        <Pine x={-22} y={24}/>
        <Pine x={21} y={33}/>
      }
      :lake => <Lake/>
      :hill => <Hill/>
      :mountain => <Mountain/>
      :inn => <Inn/>
    }
  </g>
}

view Flowers() {
  <path
    d="M-18 4v-9M8 22v-9M16-10v-9M-6 24l-3-7m3 7l3-7"
    fill="none"
    stroke="#79a055"
    stroke-width="2.5"
  />
  <circle cx="-18" cy="-7" r="4" fill="#fffaf0"/>
  <circle cx="8" cy="11" r="4" fill="#f3c14b"/>
  <circle cx="16" cy="-21" r="4" fill="#fffaf0"/>
}

view Sheep(x: Int, y: Int) {
  <g transform="translate({x} {y})">
    <path d="M-5 4v8M5 4v8" stroke="#453e36" stroke-width="2.5"/>
    <ellipse rx="11" ry="8" fill="#fffaf0"/>
    <ellipse cx="11" cy="-2" rx="4.5" ry="3.8" fill="#453e36"/>
  </g>
}

view Pine(x: Int, y: Int) {
  <g transform="translate({x} {y})">
    <ellipse cx="4" cy="1" rx="15" ry="4" fill="#28543f30"/>
    <path d="M0 1v-9" stroke="#6b4a2d" stroke-width="5"/>
    <path d="M0-48L12-26H7L17-7H-17L-7-26H-12Z" fill="#3c7552"/>
    <path d="M0-48L12-26H7L17-7H0Z" fill="#28543f"/>
  </g>
}

view Lake() {
  <path
    d="M-38 2C-40-18-14-26 2-18C18-26 42-12 37 8C32 28 6 22-6 25C-24 28-37 18-38 2Z"
    fill="#7dbbd0"
    stroke="#dde5b4"
    stroke-width="5"
  />
  <path d="M-22-3h16M4 9h18" stroke="#e3f3f5" stroke-width="3" stroke-linecap="round"/>
}

view Hill() {
  <path d="M-12 22C4-22 30-22 45 22Q16 27-12 22Z" fill="#779f58"/>
  <path d="M-45 28C-28-40 8-40 28 28Q-8 35-45 28Z" fill="#8db464"/>
  <path
    d="M-28 0Q-19-17-8-16"
    fill="none"
    stroke="#b0cf83"
    stroke-width="4"
    stroke-linecap="round"
  />
}

view Mountain() {
  <path d="M2 32L25-20L46 32Z" fill="#77838c"/>
  <path d="M-46 33L-8-46L32 35Z" fill="#a3abab"/>
  <path d="M-8-46L32 35H2L-10 8L-2-10Z" fill="#869198"/>
  <path d="M-8-46L6-18L-3-23L-9-13L-14-22L-22-17Z" fill="#fffdf7"/>
  <path d="M-48 35Q-30 20-10 31Q16 20 48 34Q0 43-48 35Z" fill="#779f58"/>
}

view Inn() {
  <ellipse cx="3" cy="31" rx="39" ry="6" fill="#28543f30"/>
  <circle cx="12" cy="-40" r="4" fill="#ffffffb0"/>
  <circle cx="20" cy="-46" r="5" fill="#ffffff80"/>
  <path d="M5-33h9v20h-9Z" fill="#8b7d6e"/>
  <path d="M-30 31V-4L-5-26L20-4V31Z" fill="#fff4dc"/>
  <path d="M-30 5V-4L-5-26L20-4V5Z" fill="#a0703f"/>
  <path
    d="M-36 0L-5-28L26 0"
    fill="none"
    stroke="#b8402c"
    stroke-width="8"
    stroke-linejoin="round"
    stroke-linecap="round"
  />
  <path d="M-10 31V18a5 5 0 0 1 10 0V31Z" fill="#6b4a2d"/>
  <path
    d="M-25 12h9v9h-9ZM6 12h9v9h-9ZM-9-10h8v9h-8Z"
    fill="#ffd45e"
    stroke="#6b4a2d"
    stroke-width="1.5"
  />
  <path d="M20 8H39M32 8v4" stroke="#453e36" stroke-width="2"/>
  <circle cx="32" cy="17" r="6" fill="#f3c14b" stroke="#7d281a" stroke-width="2"/>
}
