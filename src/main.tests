// These tests run the real main on a simulated machine. test/run.sh uses the real kernel.
import exec
import server/scenarios { CommandResult, run_command, start_command }

fn with_folder(scene: fn()) {
  scenarios.run(main, autostart: false, files: [("work/notes.txt", "hello\n")], scene)
}

test "a watch with no saves says so" with scenarios {
  with_folder(() => {
    result = run_command("watch work --for 2s")
    expect result.exit_code == 0 and result.stdout.contains("No saves were seen.")
    expect run_command("watch work --for 2s --triggers") == result
  })
}

test "a folder that stays isn't said to have gone, however it's named" with scenarios {
  folder = each(".", "docs/../docs/")
  scenarios.run(
    main,
    autostart: false,
    files: [("docs/doc.txt", "text\n"), ("docs/build/chunk.3fa81c07.js", "x\n")],
    () => {
      expect run_command("watch --for 2500ms {folder}") == CommandResult {
        exit_code: 0,
        stdout: """
          Watching "{folder}". Save a few times, then press Ctrl-C.

          No saves were seen. A document that's named like a lock or a backup needs --document.

          """,
      }
    },
  )
}

test "mistakes on the command line" with scenarios {
  with_folder(() => {
    expect run_command("watch nowhere") == CommandResult {
      exit_code: 1,
      stderr: "how-it-saves: \"nowhere\": no such file or folder\n",
    }

    expect run_command("watch work/notes.txt").exit_code == 1
    expect run_command("watch work --quiet 0s").exit_code == 2
    expect run_command("watch work --document ../x").exit_code == 2
    expect run_command("").exit_code == 2
  })
}

test "a pattern that's empty, or has a part that's empty, . or .., is a wrong option"
    with scenarios {
  pattern = each("''", "/", "/build", "build//", "a//b", ".", "./", "./a", "a/../b", "a/..")
  with_folder(() => {
    result = run_command("watch --ignore *.log --ignore {pattern} --for 100ms work")
    expect result.exit_code == 2 and result.stdout == "" and result.stderr.contains("--ignore")
  })
}

test "any other pattern is accepted" with scenarios {
  with_folder(() => {
    patterns = "--ignore *.log --ignore build/ --ignore no/such[file --ignore ..."
    expect run_command("watch {patterns} --for 100ms work") == CommandResult {
      exit_code: 0,
      stdout: """
        Watching "work". Save a few times, then press Ctrl-C.

        No saves were seen. A document that's named like a lock or a backup needs --document.

        """,
    }

    expect run_command("watch --help").stdout.contains("--ignore PATTERN")
  })
}

test "practice says so if a saver fails" with scenarios {
  with_folder(() => {
    Exec.register("/proc/self/exe", exec.Script { code: 1 })
    result = run_command("practice delete")
    expect result.exit_code == 1 and result.stderr.contains("delete")
  })
}
