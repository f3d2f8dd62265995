// Words that several screens share.
import ../money
import ../till { Till }

pub fn till_name(position: Size) -> Text { "Till {position + 1}" }

pub fn status_text(till: Till) -> Text {
  match till.status() {
    :unused => "Nothing entered"
    :uncounted => "Not counted yet"
    :without_sales => "No sales entered"
    :balanced | :short | :over => money.difference_text(till.difference())
  }
}

pub view Status(till: Till) {
  <span class="verdict" data-status={till.status()}>{status_text(till)}</span>
}
