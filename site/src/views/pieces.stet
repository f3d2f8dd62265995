// Drawings of the notes and coins. They only borrow the colours and the animals of the real ones.
import ../cash { Denomination }

table animal(note: Denomination) -> Str {
  :r200 => "🐆"
  :r100 => "🐃"
  :r50  => "🦁"
  :r20  => "🐘"
  else  => "🦏"
}

// A pile that grows with its count. An empty slot shows a faint outline of what belongs there.
pub view Stack(denomination: Denomination, count: Int) {
  live layers = min(count.ceil_div(4), 8)

  <span class="stack-of" class.vacant={count == 0} aria-hidden="true">
    for layer in 0..max(@layers, 1) {
      <span class="layer" style.--layer={layer}><Piece denomination={denomination}/></span>
    }
  </span>
}

pub view Piece(denomination: Denomination) {
  if denomination.is_note {
    <span class="note piece-{denomination.name}">
      <b>{denomination.label}</b>
      <i>{animal(denomination)}</i>
    </span>
  } else {
    <span class="coin piece-{denomination.name}"><b>{denomination.label}</b></span>
  }
}
