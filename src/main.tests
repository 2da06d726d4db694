// These tests run the real main on a simulated machine.
import json
import extra/tui
import server/scenarios {
  CommandResult, HostProcess, becomes_true, power_loss, read_file, run_command, start_command,
  write_file,
}
import ./driver { ctrl_c, ctrl_q, ctrl_s }
import ./fixtures { plant_json }

const arguments = "plant.json plan.json"

fn on_machine(scene: fn()) {
  scenarios.run(main, autostart: false, files: [("plant.json", plant_json)], scene)
}

fn screen(editor: HostProcess) -> Text {
  var pane = tui.Pane.new(80, 24, 0)
  _ = pane.push(editor.terminal_output().bytes)
  pane.frame(0).text()
}

// Types the keys, and waits for the screen to show the text.
fn press(editor: HostProcess, keys: Str, expected: Str) {
  editor.type_text(keys)
  expect becomes_true(5s, () => screen(editor).contains(expected))
}

fn start_editor() -> HostProcess {
  editor = start_command(arguments, has_terminal: true)
  press(editor, "", "Pick a node")
  editor
}

test "a group that's saved is there in the next run" with scenarios {
  on_machine(() => {
    editor = start_editor()
    press(editor, "sou\rn\r\r\r\r{ctrl_s}", "Checked and saved.")
    editor.type_text(ctrl_q)
    expect editor.wait_for_exit(5s) == 0
    press(start_editor(), "sou\r", "12 of 24 MHz")
  })
}

test "a file that isn't a plan is left alone" with scenarios {
  on_machine(() => {
    outcome = run_command("plant.json plant.json", has_terminal: true)
    expect outcome.exit_code == 1 and outcome.stderr.contains("can't load the plan")
    expect read_file("plant.json") == plant_json
  })
}

test "a plant that can't be read stops it before the screen opens" with scenarios {
  on_machine(() => {
    write_file("plant.json", plant_json.replace("South", "North"))
    expect run_command(arguments) == CommandResult {
      exit_code: 1,
      stderr: "bonding: can't read the plant: two nodes are called North\n",
    }

    expect run_command(arguments.replace("plant", "absent")).stderr
      == "bonding: can't read the plant: absent.json: no such file or folder\n"
  })
}

test "the plant file alone is too few arguments" with scenarios {
  on_machine(() => {
    outcome = run_command("plant.json")
    expect outcome.exit_code == 2 and outcome.stderr.contains("too few arguments")
  })
}

test "it says so if there's no terminal" with scenarios {
  on_machine(() => {
    outcome = run_command(arguments)
    expect outcome.exit_code == 1 and outcome.stderr.contains("can't use the terminal")
  })
}

test "the terminal is put back after SIGTERM" with scenarios {
  on_machine(() => {
    editor = start_editor()
    editor.signal(:term)
    expect editor.wait_for_exit(10s) == 143
    expect editor.terminal_output().contains("\x1b[?1049l")
  })
}

test "Ctrl-C isn't a success" with scenarios {
  on_machine(() => {
    editor = start_editor()
    editor.type_text(ctrl_c)
    expect editor.wait_for_exit(5s) == 130
  })
}

test "a kill, a power loss or a failing disk leaves the old plan or the new one" with scenarios {
  on_machine(() => {
    old_plan = `{"nodes":{"North":[{"name":"BG1","modem":"Small","channels":["A"]}]}}`
    new_plan = json.pretty(old_plan.replace(`"A"`, `"A","B"`)) + "\n"
    write_file("plan.json", old_plan)

    var exit_code: Int? = none
    simulate(() => {
      editor = start_command(arguments, has_terminal: true)
      editor.type_text("north\r\rb\r{ctrl_q}s")
      exit_code = editor.wait_for_exit(1m)
      if exit_code is none { editor.signal(:kill) }  // It stays open after a save that failed.
    })

    power_loss()
    saved = read_file("plan.json")
    expect saved == new_plan or (saved == old_plan and exit_code != 0)
  })
}

test "it says so if a hangup costs some edits" with scenarios {
  on_machine(() => {
    editor = start_editor()
    press(editor, "north\rn\r", "[unsaved]")
    editor.signal(:hup)
    expect editor.wait_for_exit(10s) == 129 and read_file("plan.json") is none
    expect editor.stderr().contains("the latest edits weren't saved")
  })
}
