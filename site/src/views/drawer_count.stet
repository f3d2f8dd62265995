// A till's drawer, with a slot for each denomination.
import ../cash { Cash, Denomination }
import ../day
import ../money { rand }
import ./fields { CountField }
import ./pieces { Stack }

pub view DrawerCount(position: Size, counted: Cash) {
  <section class="drawer dark" aria-label="Count">
    <header>
      <h2>"What's in the drawer"</h2>
      <output>{rand(counted.value())}</output>
    </header>
    <div class="slots">
      for denomination in Denomination.all {
        <Slot position={position} denomination={denomination} counted={counted}/>
      }
    </div>
    <p class="wide-only">
      "Enter moves to the next slot. Add up piles as you go by typing 20+20+7."
    </p>
  </section>
}

view Slot(position: Size, denomination: Denomination, counted: Cash) {
  live next = match Denomination.all.get(Int(denomination) + 1) {
    some(smaller) => "count-{smaller.name}"
    none => "figure-0"
  }

  <label class="slot" class.for-notes={denomination.is_note}>
    <Stack denomination={denomination} count={counted.count(denomination)}/>
    <CountField
      id="count-{denomination.name}"
      next={@next}
      label={denomination.plural()}
      count={counted.count(denomination)}
      on.enter={day.set_count(position, denomination, value)}
    />
    <span class="worth">{rand(counted.value_of(denomination))}</span>
  </label>
}
