// Plays README.md's examples, so that they run as they're shown.
import server/scenarios
import ../main { default_allowance, with_server }
import ./client { send, token }

with scenarios

const readme: [u8] = embed "../../README.md"

// The indented lines of the section "A first session", without their indent.
fn session_lines() -> List<Text> {
  text = readme.utf8_lossy().replace("choose-a-long-random-token", token)
  session = text.split_text("\n## ").first_where(section => section.starts_with("A first"))
    else panic("README.md has that section")
  session.lines().filter_map(line => Text(try line.strip_prefix("    ")))
}

test "README.md's first session gets the replies that it shows" {
  with_server(allowance: default_allowance, () => {
    lines = session_lines()
    var transcript = List<Text>()
    for line in lines {
      typed = line.strip_prefix("> ") else continue
      transcript.push(line)
      for reply in send("reader", "{typed}\n").lines() { transcript.push(reply) }
    }

    expect lines.size > 0 and transcript == lines
  })
}
