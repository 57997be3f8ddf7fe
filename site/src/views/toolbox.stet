// The buttons beside the map.
import icons { Icon }
import ../rules/board { Board }
import ../rules/tile { Piece }
import ../rules/tools { Tool }
import ../state/country
import ../state/hand
import ./tiles { Lane, Overpass }

pub table Slot | tool: Tool           | label: Str  | hint: Str {
  draw         | :draw                | "Draw"      | "Drag to lay a road. Tap a crossing to swap over and under."
  bend         | :place(:bend)        | "Bend"      | "Tap to place a bend, and again to turn it."
  straight     | :place(:straight)    | "Straight"  | "Tap to place a straight, and again to turn it."
  two_bends    | :place(:double_bend) | "Two bends" | "Tap to place two bends, and again to turn them."
  bridge       | :place(:bridge)      | "Bridge"    | "Tap to place a bridge, and again to swap over and under."
  tunnel       | :place(:tunnel)      | "Tunnel"    | "Tap to place a tunnel, and again to swap over and under."
  twist        | :twist               | "Twist"     | "Tap a ringed bend to twist it. It needs three free fields."
  erase        | :erase               | "Erase"     | "Tap or drag to give the road back to the meadow."
}

pub view Toolbox() {
  <div class="toolbox" role="group" aria-label="Tools">
    for slot in Slot.all {
      <button class="plain" aria-pressed={hand.tool == slot.tool} on.click={hand.pick(slot.tool)}>
        match slot.tool {
          :draw => <Icon class="picture" name={icons.pencil_line}/>
          :place(piece) => <Sample piece={piece}/>
          :twist => <Icon class="picture" name={icons.ribbon}/>
          :erase => <Icon class="picture" name={icons.eraser}/>
        }
        {slot.label}
      </button>
    }
    <hr class="wide-only"/>
    <Command
      label="Undo"
      icon={icons.undo_2}
      disabled={not country.can_undo}
      on.click={country.go_back()}
    />
    <Command
      label="Redo"
      icon={icons.redo_2}
      disabled={not country.can_redo}
      on.click={country.go_forward()}
    />
    <Command
      label="Clear"
      icon={icons.trash_2}
      disabled={country.land.is_empty()}
      on.click={country.start_from(Board())}
    />
  </div>
}

view Command(label: Str, icon: icons.Drawing, ...button) {
  <button class="plain" ...><Icon class="picture" name={icon}/>{label}</button>
}

view Sample(piece: Piece) {
  tile = piece.tiles()[0]

  <svg class="picture sample" viewBox="-50 -50 100 100" aria-hidden="true">
    for i, strand in tile.strands() key i { <Lane strand={strand} is_paved={true}/> }
    if tile.is_crossing() { <Overpass tile={tile} is_paved={true}/> }
  </svg>
}

pub view Hint() {
  slot = Slot.all.first_where(each_slot => each_slot.tool == hand.tool) else return

  <p class="hint">{slot.hint}</p>
}
