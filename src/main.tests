// These tests run the real main on a simulated machine. Those in test/ use the real kernel.
import exec
import server/scenarios { CommandResult, read_file, run_command, start_command }

fn with_folder(scene: fn()) {
  scenarios.run(main, autostart: false, files: [("work/notes.txt", "hello\n")], scene)
}

test "a watch with no saves says so" with scenarios {
  with_folder(() => {
    result = run_command("watch work --for 2s")
    expect result.exit_code == 0 and result.stdout.contains("No saves were seen.")
    expect run_command("watch work --for 2s --triggers") == result
  })
}

test "even if it follows a lock's name, ignores everything and asks for triggers" with scenarios {
  scenarios.run(main, autostart: false, files: [("docs/Cargo.lock", "text\n")], () => {
    result = run_command("watch --document Cargo.lock --ignore * --triggers --for 100ms docs")
    expect result == CommandResult {
      exit_code: 0,
      stdout: """
        Watching "docs". Save a few times, then press Ctrl-C.

        No saves were seen. A document that's named like a lock or a backup needs --document.

        """,
    }
  })
}

test "a folder that stays isn't said to have gone, however it's named" with scenarios {
  folder = each(".", "docs/../docs/")
  scenarios.run(
    main,
    autostart: false,
    files: [("docs/doc.txt", "text\n"), ("docs/build/chunk.3fa81c07.js", "x\n")],
    () => {
      expect run_command("watch --for 2500ms {folder}") == CommandResult {
        exit_code: 0,
        stdout: """
          Watching "{folder}". Save a few times, then press Ctrl-C.

          No saves were seen. A document that's named like a lock or a backup needs --document.

          """,
      }
    },
  )
}

test "mistakes on the command line" with scenarios {
  with_folder(() => {
    expect run_command("watch nowhere") == CommandResult {
      exit_code: 1,
      stderr: "how-it-saves: \"nowhere\": no such file or folder\n",
    }

    of_file = run_command("watch --for 100ms work/notes.txt")
    expect of_file.exit_code == 1 and of_file.stdout == "" and of_file.stderr.contains("folder")
    outside = run_command("watch --document ../doc.txt --for 100ms work")
    expect outside.exit_code == 2 and outside.stdout == "" and outside.stderr.contains("--document")
    expect run_command("watch work --quiet 0s").exit_code == 2
    expect run_command("").exit_code == 2
  })
}

test "a pattern that's empty, or has a part that's empty, . or .., is a wrong option"
    with scenarios {
  pattern = each("''", "/", "/build", "build//", "a//b", ".", "./", "./a", "a/../b", "a/..")
  with_folder(() => {
    result = run_command("watch --ignore *.log --ignore {pattern} --for 100ms work")
    expect result.exit_code == 2 and result.stdout == "" and result.stderr.contains("--ignore")
  })
}

test "any other pattern is accepted" with scenarios {
  with_folder(() => {
    patterns = "--ignore *.log --ignore build/ --ignore no/such[file --ignore ..."
    expect run_command("watch {patterns} --for 100ms work") == CommandResult {
      exit_code: 0,
      stdout: """
        Watching "work". Save a few times, then press Ctrl-C.

        No saves were seen. A document that's named like a lock or a backup needs --document.

        """,
    }

    expect run_command("watch --help").stdout.contains("--ignore PATTERN")
  })
}

test "practice says so if a saver fails" with scenarios {
  with_folder(() => {
    Exec.register("/proc/self/exe", exec.Script { code: 1 })
    result = run_command("practice delete")
    expect result.exit_code == 1 and result.stderr.contains("delete")
  })
}

test "imitate saves once, and changes nothing if there's no such saver" with scenarios {
  scenarios.run(main, autostart: false, files: [("docs/imitation.txt", "text\n")], () => {
    unknown = run_command("imitate shred --in docs")
    expect unknown.exit_code == 2 and unknown.stdout == "" and unknown.stderr.contains("SAVER")
    expect read_file("docs/imitation.txt") == "text\n"

    expect run_command("imitate aside --in docs --pace 0s") == CommandResult { exit_code: 0 }
    expect read_file("docs/imitation.txt") == "text\nSaved by aside.\n"
    expect read_file("docs/imitation.txt~") is none
  })
}
