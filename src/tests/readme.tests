// Follows the example in README.md.
import ../samples { example }
import ../storage { all_files, write_outside }
import ./desk { Desk }

with storage

const readme: [u8] = embed "../../README.md"

// The README's pictures of the screen, in order.
fn pictures() -> List<Text> {
  parts = readme.utf8_lossy().split_text("```\n").map(part => copy part)
  [parts[1], parts[3]]
}

test "the README's example runs as it's shown" {
  write_outside(example)
  var desk = Desk.open()
  screen = desk.frame().text().lines().map(line => "{line.trim_end()}\n").join("")
  expect screen == pictures()[0]

  expect desk.press("/Station\r340\r130\r40\r30\r").contains("Total 540 of 700 registered")
  _ = desk.press("f")
  expect desk.frame().text().contains(pictures()[1])
  expect desk.press("b\r").contains("Saved bulletin-") and all_files().size == 2
}
