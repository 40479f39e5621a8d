// When the broker refuses to start.
import server/scenarios { run_command }
import ../main { default_allowance, with_server }
import ./client { expect_reply }

with scenarios

test "a bad option exits with 2, and data that's in use with 3" {
  with_server(allowance: default_allowance, () => {
    expect run_command("--listen 127.0.0.1:8091 --allowance 100000001").exit_code == 2
    expect run_command("--listen 127.0.0.1:8091").exit_code == 3
    expect_reply("ann", "RULES", "OK 0")
  })
}
