// The command line. The other tests of the whole command are in command_tests/.
import server/scenarios { Peers, checkpoint, peer_address, run_command }
import ./command_tests/servers { usual_servers }

with scenarios, Peers = usual_servers()

// Runs a scene in which main has the settings for the fake servers.
pub fn with_servers(scene: fn()) {
  variables: [Str] = [
    "DIRECTORY_URL={peer_address("directory")}",
    "DIRECTORY_TOKEN=directory-token",
    "APP_URL={peer_address("app")}",
    "APP_TOKEN=app-token",
  ]
  scenarios.run(main, autostart: false, settings: variables, scene)
}

test "a wrong command line or setting is refused before any call" {
  with_servers(() => {
    since = checkpoint()
    expect run_command("--state state").exit_code == 2
    expect run_command("eng").exit_code == 2
    expect run_command("--state state --lifetime 0s eng").exit_code == 2
    expect run_command("APP_TOKEN= --state state eng").exit_code == 2
    expect run_command("DIRECTORY_URL= --state state eng").exit_code == 2
    expect since.outgoing_calls("GET").is_empty()
  })
}

test "a refused command line names what is wrong, and prints no log" {
  scenarios.run(main, autostart: false, () => {
    (arguments, named) = each(
      ("--state state --lifetime 3s eng", "DIRECTORY_URL"),
      ("--state state --lifetime 0s eng", "--lifetime"),
      ("--lifetime 3s eng", "--state"),
      ("--state state --lifetime 3s", "GROUP"),
      ("--state state --max-disable 101% eng", "--max-disable"),
      ("--state state --max-disable 2.5% eng", "--max-disable"),
      ("--state state --max-disable ten eng", "--max-disable"),
      ("--state state --max-disable -1 eng", "--max-disable"),
      ("--state state --max-disable 0 --enable-within 0s eng", "DIRECTORY_URL"),
      ("--state state --max-disable 100% --enable-within 10d eng", "DIRECTORY_URL"),
      ("--state state --enable-within 7 eng", "--enable-within"),
      ("--state state --enable-within -1d eng", "--enable-within"),
      ("--state state --dry-run eng", "DIRECTORY_URL"),
      (
        "--dry-run --state state --lifetime 5m --keep admin --max-disable 25% --enable-within 10d eng sales",
        "DIRECTORY_URL",
      ),
      ("--state state --dry-run", "GROUP"),
      ("--dry-run eng", "--state"),
      ("--state state --dry-run --max-disable 101% eng", "--max-disable"),
      ("--state state --keep YILMAZ --keep İpek eng", "DIRECTORY_URL"),
      ("--state state --dry-run --keep Işık --keep ışık mühendislik", "DIRECTORY_URL"),
      ("--state state --lifetime 1m t0 t1 t2 helpdesk staff t0", "DIRECTORY_URL"),
      ("--state state --keep Yılmaz", "GROUP"),
      ("--state state --lifetime soon --dry-run eng", "--lifetime"),
      ("--state state --dryrun eng", "--dry-run"),
      ("--state state --dry-run=false eng", "--dry-run"),
      ("--state state eng --keep", "--keep"),
      ("--state state --max-disable=-1 eng", "--max-disable"),
      ("--state state --lifetime 10 eng", "--lifetime"),
      ("--state '' eng", "--state"),
      ("eng support --state state --lifetime 1h30m --max-disable 0%", "DIRECTORY_URL"),
    )
    run = run_command(arguments)
    expect run.exit_code == 2 and run.stdout == "" and run.stderr.contains(named)
  })
}
