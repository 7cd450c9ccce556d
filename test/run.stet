// Plays whole shifts in the built program, PROGRAM, on a large terminal, and reads its --help.
import exec
import net
import tasks
import extra/tui

const columns = 400
const rows = 110

// Plays the program's output on `screen`, which is a terminal emulator, until that shows `text`.
fn wait_for(terminal: net.Conn, edit screen: tui.Pane, text: Str) {
  while not screen.frame(0).text().contains(text) {
    output = tasks.limit_waits(10s, () => terminal.next()) catch _ { none }
    _ = screen.push(output else panic("it didn't show {text}, but {screen.frame(0).text()}"))
  }
}

// At each crate, this tries to scan at 90°, and expects to see `outcome`, and that direction with
// `marks` on the light table. It then opens the crate by typing `enter`.
fn play(program: exec.Command, outcome: Str, marks: Str, enter: Str) {
  options = exec.Start {
    input: :terminal,
    output: :terminal,
    rows,
    columns,
    input_permit: exec.any_input(),
  }

  :started(child) = exec.start(program, options) else panic("it didn't start")
  terminal = Exec.stream(child, :input) else panic("it has no terminal")
  var screen = tui.Pane.new(columns, rows, 0)
  for number in 1..=8 {
    wait_for(terminal, edit screen, "Crate {number} of 8")
    terminal.add(" \x1b[A ".bytes)
    wait_for(terminal, edit screen, outcome)
    terminal.add("1c".bytes)
    wait_for(terminal, edit screen, "{marks} 90°")
    terminal.add("\txxx".bytes)
    wait_for(terminal, edit screen, "x [2]")
    terminal.add(enter.bytes)
    wait_for(terminal, edit screen, "Inside: the")
    terminal.add("n".bytes)
  }

  wait_for(terminal, edit screen, "End of the shift")
  terminal.add("q".bytes)

  // Read to the end, since it can't end while the terminal's buffer is full.
  while tasks.limit_waits(10s, () => terminal.next()) is not none {}
  if not exec.wait_for_end(child) is :exited(0) { panic("it didn't end cleanly") }
}

fn main() {
  program = Env.get("PROGRAM") else panic("PROGRAM isn't set")
  play("{program}", "profile 90°", ">*", enter: "\r")

  // This shift's third crate took the longest to deal, of 500 seeds with every jam.
  play("{program} --seed 195 --jam 90", "That direction is jammed", ">!", enter: "\n")

  help = exec.output("{program} --help", timeout: 10s)  // This fails unless it exits with 0.
  if not help.contains("A jam may replace a crate") { panic("the help is {help}") }
}
