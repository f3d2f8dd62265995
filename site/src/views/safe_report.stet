// What checking the safe has shown, for the screens and the slip alike.
import ../sheet { Sheet }
import ../wording { safe_lines }

pub view SafeReport(sheet: Sheet) {
  <ul class="safe-report">
    for row, line in safe_lines(sheet) key row { <li>{line}</li> }
  </ul>
}
