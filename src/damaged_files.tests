// Damages a valid bill or rules file, and then reads, judges and reports on it as main would.
import ./bill_file { read_bill }
import ./judgment { judge }
import ./main { bicycle_rules, bill_with_frame_from }
import ./mistake { Mistake }
import ./report { report }
import ./rules_file { read_agreement }

// Changes one character, or cuts the text off there.
fn damaged(text: Str, position: u16, replacement: Char?) -> Text {
  at = Int(position) % text.size
  if replacement is some(char) { "{text[..at]}{char}{text[at + 1..]}" } else { text[..at] }
}

test "a damaged file gives a report or a mistake, and no crash" (
  is_bill_damaged: Bool,
  position: u16,
  replacement: Char?,
) {
  var bill_text = bill_with_frame_from("CN")
  var rules_text: Text =
    each(bicycle_rules, "members: DE\ntolerance: 7.5%\n87: shift 4 except 8714.91, 40-73\n")
  edit text = if is_bill_damaged { bill_text } else { rules_text }
  text = damaged(text, position, replacement)
  product = read_bill(bill_text) catch Mistake(_) { return }
  agreement = read_agreement(rules_text) catch Mistake(_) { return }
  expect report(judge(product, agreement), agreement).contains("\nVerdict: ")
}
