// The symbols on a map. Each is drawn around its cell's middle, within 20 units each way.
import ../rules/drawing { Mark }
import ../rules/outline { ripple_path, unit }
import ../rules/sheet { Cell }
import ../rules/tiles { Lock, Tile }

// The transform that moves the origin to the middle of a cell.
pub fn centered_on(cell: Cell) -> Text {
  "translate({cell.x * unit + unit / 2} {cell.y * unit + unit / 2})"
}

pub view Symbol(mark: Mark) {
  <g
    class="symbol"
    class.used={mark.is_used}
    data-cell={mark.cell.label()}
    transform={centered_on(mark.cell)}
  >
    match mark.tile {
      :door => <Door is_turned={mark.is_turned}/>
      :locked_door(lock) => <LockedDoor lock={lock} is_turned={mark.is_turned}/>
      :secret_door => <SecretDoor is_turned={mark.is_turned}/>
      :key(lock, _) => <Key lock={lock}/>
      :entrance => <path class="entrance" d="M-14 -15v30M-7 -12.5v25M0 -10v20M7 -7.5v15M14 -5v10"/>
      :stairs_down => <path class="stairs-down" d="M-14 14v-24h7v8h7v8h7v8zM10 -14v9m-4 0h8l-4 6z"/>
      :stairs_up => <path class="stairs-up" d="M14 14v-24h-7v8h-7v8h-7v8zM-10 0v-9m-4 0h8l-4 -6z"/>
      :trap(_) => <path class="trap" d="M0 -14L15 12H-15zM0 -4v7M0 7.5v.1"/>
      :treasure(_) => <path
        class="treasure"
        d="M-14 11v-14q0 -8 8 -8h12q8 0 8 8v14zM-14 -1h28M0 -4v8"
      />
      :rock | :floor | :water | :deep_water => {}
    }
  </g>
}

// One tile by itself, for a button or a legend.
pub view Swatch(tile: Tile) {
  corner = Cell { x: 0, y: 0 }

  <svg
    class="swatch"
    class.rock={tile == :rock}
    class.water={tile == :water}
    class.deep-water={tile == :deep_water}
    viewBox="0 0 {unit} {unit}"
    aria-hidden="true"
  >
    <path class="ripples" d={ripple_path(corner, tile)}/>
    <Symbol mark={Mark { cell: corner, tile }}/>
  </svg>
}

fn turn(is_turned: Bool) -> Str? {
  if is_turned { "rotate(90)" } else { none }
}

view Door(is_turned: Bool) {
  <g class="door" transform={turn(is_turned)}>
    <path class="jambs" d="M-20 0h5M15 0h5"/>
    <rect x="-15" y="-7" width="30" height="14"/>
  </g>
}

view LockedDoor(lock: Lock, is_turned: Bool) {
  <g class="locked lock-{lock.name}">
    <Door is_turned={is_turned}/>
    <circle r="12"/>
    <text>{lock.letter}</text>
  </g>
}

view SecretDoor(is_turned: Bool) {
  <g class="secret-door">
    <path class="jambs" d="M-20 0h7M13 0h7" transform={turn(is_turned)}/>
    <text>"S"</text>
  </g>
}

view Key(lock: Lock) {
  <g class="key lock-{lock.name}">
    <path d="M0 0L14 14M13 13l-5 5M8 8l-4 4"/>
    <circle cx="-5" cy="-5" r="12"/>
    <text x="-5" y="-5">{lock.letter}</text>
  </g>
}
