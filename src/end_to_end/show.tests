// The order in which `show` prints records.
import server/scenarios { CommandResult, run_command, write_file }
import ../main { refused, with_tool }

test "keys are shown in the order of their bytes" with scenarios {
  with_tool(() => {
    write_file("keys", `batch keys txn a { set a[2] = 1  set a[10] = 2  set B = 3 }`)
    expect run_command("run db keys").exit_code == 0
    expect run_command("show db").stdout == "B = 3\na[10] = 2\na[2] = 1\n"
  })
}

test "a pattern shows its records in order of number, and isn't a miss if it has none"
    with scenarios {
  with_tool(() => {
    write_file(
      "keys",
      `
        batch keys txn a {
        set a[10] = 1  set a[2] = 2  set a[-1] = 3  set a[-20] = 4  set a = 5  set ab[1] = 6
        set a[10, 1] = 7  set a[2, 10] = 8  set a[2, 9] = 9  set a[10, 9] = 10
        }
        `,
    )
    expect run_command("run db keys").exit_code == 0
    expect run_command("show db a[*] b[*] a a[3,*] a[*,9] a[*,*,*]") == CommandResult {
      stdout: "a[-20] = 4\na[-1] = 3\na[2] = 2\na[10] = 1\na = 5\na[2,9] = 9\na[10,9] = 10\n",
    }

    expect run_command("show db a[*,*]").stdout
      == "a[2,9] = 9\na[2,10] = 8\na[10,1] = 7\na[10,9] = 10\n"
    expect run_command("show db a[02,*] ab[*] a[3]")
      == CommandResult { ..refused(1, "there's no record a[02,*] or a[3]"), stdout: "ab[1] = 6\n" }
  })
}
