// A difference in words, in the colour of a shortage, a surplus or a balance.
import ../money { Rand, difference_text }

pub view Difference(amount: Rand) {
  <span
    class="verdict"
    data-status={if amount == 0 { "balanced" } else if amount < 0 { "short" } else { "over" }}
  >
    {difference_text(amount)}
  </span>
}
